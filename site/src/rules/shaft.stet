// The shaft, and the speed limits in it. Depths are measured down from the dumping level.
import fields
import json { Json }
import ./units { Depth, MetersPerSecond, ShaftDepth, length_of }

pub const max_zones = 12

pub type SpeedLimit = MetersPerSecond where 0.1 <= it <= 30

// The two skips move at one speed. The descending one is as far below the dumping level as the
// rising one is above the pocket.
pub table Skip | label: Str   | arrow: Str {
  rising       | "Rising"     | "↑"
  descending   | "Descending" | "↓"
}

// A figure that each skip has, such as its bounce.
pub data PerSkip<T> { rising: T, descending: T }
pub PerSkip<T: fields.Fields> is fields.Fields

pub fn PerSkip.by<T: Owned>(figure_of: fn(Skip) -> T) -> PerSkip<T> {
  PerSkip { rising: figure_of(:rising), descending: figure_of(:descending) }
}

pub fn PerSkip.of<T>(self, skip: Skip) -> read T {
  match skip {
    :rising => @rising
    :descending => @descending
  }
}

// A tie goes to the rising skip.
pub fn PerSkip.skip_with_larger<T: Ordered>(self) -> Skip {
  if @descending > @rising { :descending } else { :rising }
}

pub fn PerSkip.larger<T: Ordered + Copy>(self) -> T { @of(@skip_with_larger()) }

// The skips that a zone's limit applies to.
pub table Binding is Json | label: Str {
  both                    | "Both skips"
  rising                  | "Rising only"
  descending              | "Descending only"
}

// This is none for a zone that binds both.
pub fn Binding.only_skip(self) -> Skip? {
  match self {
    :both => none
    :rising => :rising
    :descending => :descending
  }
}

// A zone includes both of its ends. They may be in either order, so that they can be edited one at
// a time.
pub data Zone is Json {
  key id: Int,
  name: Text,
  from: Depth,
  to: Depth,
  limit: SpeedLimit,
  binds: Binding = :rising,  // This default is for zones that were stored without the choice.
}

pub fn Zone.shallow_end(self) -> Depth { min(@from, @to) }

pub fn Zone.deep_end(self) -> Depth { max(@from, @to) }

// The page numbers zones from 1, so a stored one whose id is lower has been damaged.
pub type Zones = List<Zone>
  where it.size <= max_zones
    and it.all(zone => zone.id > 0 and it.count(other => other.id == zone.id) == 1)

// `depth` is that of the loading pocket.
pub data Shaft is Json { depth: ShaftDepth, top_speed: SpeedLimit, zones: Zones }

// A limit on speed: one of the zones, or the hoist's top speed all the way down to the pocket.
pub type Limit = zone(Zone) | top_speed(speed: SpeedLimit, pocket: ShaftDepth)

pub fn Shaft.limits(self) -> List<Limit> {
  // The claims about speeding go by this list, so it has to be what she entered, and nothing more.
  claim result.size == @zones.size + 1
  claim every i, zone in @zones { result[i] == :zone(zone) }
  claim result[@zones.size] == :top_speed(@top_speed, @depth)

  @zones.map(zone => Limit.zone(zone)) + [Limit.top_speed(@top_speed, @depth)]
}

pub fn Limit.name(self) -> Str {
  if self is :zone(zone) { zone.name } else { "Open shaft" }
}

pub fn Limit.speed(self) -> SpeedLimit {
  match self {
    :zone(zone) => zone.limit
    :top_speed(speed, _) => speed
  }
}

pub fn Limit.shallow_end(self) -> Depth {
  if self is :zone(zone) { zone.shallow_end() } else { 0 }
}

pub fn Limit.deep_end(self) -> Depth {
  match self {
    :zone(zone) => zone.deep_end()
    :top_speed(_, pocket) => pocket
  }
}

// The skips have one speed, so checking the rising one against the top speed is enough, and gives
// one reason for a refusal.
pub fn Limit.applies_to(self, skip: Skip) -> Bool {
  match self {
    :zone(zone) => zone.binds.only_skip() is none or zone.binds.only_skip() == skip
    :top_speed(..) => skip == :rising
  }
}

// The rising skip's heights when this skip comes under the limit and when it leaves. No limit
// applies below the pocket, so a zone that's wholly there gives an entry above its exit.
pub fn Limit.heights(self, skip: Skip, depth: ShaftDepth) -> (Int, Int) {
  pocket = length_of(depth)
  (shallow, deep) = (length_of(@shallow_end()), min(length_of(@deep_end()), pocket))
  match skip {
    :rising => (pocket - deep, pocket - shallow)
    :descending => (shallow, deep)
  }
}
