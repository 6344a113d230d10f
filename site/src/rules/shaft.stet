// The shaft, and the speed limits in it. Depths are measured down from the dumping level.
import fields
import json { Json }
import ./units { Depth, MetersPerSecond, ShaftDepth, length_of }

pub const max_zones = 12

pub type SpeedLimit = MetersPerSecond where 0.1 <= it <= 30

// The two skips move at one speed. The descending one is as far below the dumping level as the
// rising one is above the pocket.
pub table Skip | label: Str   | arrow: Str {
  rising       | "Rising"     | "↑"
  descending   | "Descending" | "↓"
}

// A figure that each skip has, such as its bounce.
pub data PerSkip<T> { rising: T, descending: T }
pub PerSkip<T: fields.Fields> is fields.Fields

pub fn PerSkip.by<T: Owned>(figure_of: fn(Skip) -> T) -> PerSkip<T> {
  PerSkip { rising: figure_of(:rising), descending: figure_of(:descending) }
}

pub fn PerSkip.of<T>(self, skip: Skip) -> read T {
  match skip {
    :rising => @rising
    :descending => @descending
  }
}

// A tie goes to the rising skip.
pub fn PerSkip.skip_with_larger<T: Ordered>(self) -> Skip {
  if @descending > @rising { :descending } else { :rising }
}

pub fn PerSkip.larger<T: Ordered + Copy>(self) -> T { @of(@skip_with_larger()) }

// The skips that a zone's limit applies to.
pub table Binding is Json | label: Str {
  both                    | "Both skips"
  rising                  | "Rising only"
  descending              | "Descending only"
}

// A zone includes both of its ends. They may be in either order, so that they can be edited one at
// a time.
pub data Zone is Json {
  key id: Int,
  name: Text,
  from: Depth,
  to: Depth,
  limit: SpeedLimit,
  binds: Binding = :rising,  // This default is for zones that were stored without the choice.
}

pub fn Zone.shallow_end(self) -> Depth { min(@from, @to) }

pub fn Zone.deep_end(self) -> Depth { max(@from, @to) }

pub fn Zone.applies_to(self, skip: Skip) -> Bool {
  match @binds {
    :both => true
    :rising => skip == :rising
    :descending => skip == :descending
  }
}

// This is none for a zone that binds both.
pub fn Zone.only_skip(self) -> Skip? {
  match @binds {
    :both => none
    :rising => :rising
    :descending => :descending
  }
}

// The rising skip's heights when this skip enters the zone and when it leaves. No limit applies
// below the pocket, so a zone that's wholly there gives an entry above its exit.
pub fn Zone.heights(self, skip: Skip, depth: ShaftDepth) -> (Int, Int) {
  pocket = length_of(depth)
  (shallow, deep) = (length_of(@shallow_end()), min(length_of(@deep_end()), pocket))
  match skip {
    :rising => (pocket - deep, pocket - shallow)
    :descending => (shallow, deep)
  }
}

pub type Zones = List<Zone>
  where it.size <= max_zones
    and it.all(zone => zone.id > 0 and it.count(other => other.id == zone.id) == 1)

// `depth` is that of the loading pocket.
pub data Shaft is Json { depth: ShaftDepth, top_speed: SpeedLimit, zones: Zones }

// The hoist's top speed is checked as one more zone, which covers the whole shaft. The skips have
// one speed, so checking the rising one is enough, and gives one reason for a refusal.
pub fn Shaft.limits(self) -> List<Zone> {
  // The claims about speeding go by this list, so it has to be what she entered, and nothing more.
  claim result.size == @zones.size + 1 and result[..@zones.size] == @zones
  claim result.last() is some(open)
    and open.from == 0
    and open.to == @depth
    and open.limit == @top_speed
    and open.binds == :rising

  @zones
    + [Zone { id: 0, name: "Open shaft", from: 0, to: @depth, limit: @top_speed, binds: :rising }]
}
