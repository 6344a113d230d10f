// The three examples as the first release stored them. This is what her browser holds, so it's
// never to be brought up to date.
import json
import ./comparison { summary_of }
import ./salvage { salvage }
import ./shelf { Shelf }
import ./study { Study }

const mine = `"shaft":{"depth":1000.0,"top_speed":16.00,"zones":[`
  + `{"id":1,"name":"Dump scrolls","from":0.0,"to":5.0,"limit":1.00},`
  + `{"id":2,"name":"Collar","from":5.0,"to":60.0,"limit":9.00},`
  + `{"id":3,"name":"Worn guides","from":700.0,"to":860.0,"limit":10.00},`
  + `{"id":4,"name":"Loading pocket","from":998.0,"to":1000.0,"limit":1.00}]},`
  + `"hoist":{"payload":30.0,"skip_mass":28.0,"turning_mass":40.0,"rope_mass":36.0,`
  + `"rope_stiffness":440,"damping":2.0,"rated_pull":310,"peak_pull":560,"allowed_bounce":150}`

const today_plan = `{"loading":12.0,"stages":[`
  + `{"id":1,"move":{"ramp":{"to":0.50,"time":2.0,"easing":0.0}}},{"id":2,"move":{"hold":4.0}},`
  + `{"id":3,"move":{"ramp":{"to":10.00,"time":14.0,"easing":0.5}}},{"id":4,"move":{"hold":23.0}},`
  + `{"id":5,"move":{"ramp":{"to":14.00,"time":7.0,"easing":0.5}}},{"id":6,"move":"cruise"},`
  + `{"id":7,"move":{"ramp":{"to":0.80,"time":20.0,"easing":0.5}}},{"id":8,"move":{"hold":8.0}},`
  + `{"id":9,"move":{"ramp":{"to":0.00,"time":2.0,"easing":0.0}}}],"dumping":10.0,"changeover":3.0}`

const tuned_plan = `{"loading":12.0,"stages":[`
  + `{"id":1,"move":{"ramp":{"to":0.80,"time":2.6,"easing":0.0}}},{"id":2,"move":{"hold":1.5}},`
  + `{"id":3,"move":{"ramp":{"to":10.00,"time":13.0,"easing":2.6}}},{"id":4,"move":{"hold":23.0}},`
  + `{"id":5,"move":{"ramp":{"to":14.00,"time":7.0,"easing":2.3}}},{"id":6,"move":"cruise"},`
  + `{"id":7,"move":{"ramp":{"to":0.90,"time":20.0,"easing":1.3}}},{"id":8,"move":{"hold":5.5}},`
  + `{"id":9,"move":{"ramp":{"to":0.00,"time":2.0,"easing":0.0}}}],"dumping":10.0,"changeover":3.0}`

const flat_out_plan = `{"loading":10.0,"stages":[`
  + `{"id":1,"move":{"ramp":{"to":0.80,"time":2.0,"easing":0.0}}},{"id":2,"move":{"hold":1.6}},`
  + `{"id":3,"move":{"ramp":{"to":10.00,"time":7.0,"easing":0.0}}},{"id":4,"move":{"hold":26.1}},`
  + `{"id":5,"move":{"ramp":{"to":16.00,"time":5.0,"easing":0.0}}},{"id":6,"move":"cruise"},`
  + `{"id":7,"move":{"ramp":{"to":1.00,"time":21.0,"easing":0.0}}},{"id":8,"move":{"hold":4.1}},`
  + `{"id":9,"move":{"ramp":{"to":0.00,"time":2.0,"easing":0.0}}}],"dumping":9.0,"changeover":2.0}`

fn study_with(plan: Str) -> Text { `{"plan":` + plan + "," + mine + `}` }

pub const stored_draft = study_with(today_plan)

pub const stored_versions = `{"versions":[{"id":1,"name":"Today","study":`
  + stored_draft
  + `},{"id":2,"name":"Tuned to the rope","study":`
  + study_with(tuned_plan)
  + `},{"id":3,"name":"Flat out","study":`
  + study_with(flat_out_plan)
  + `}],"next_id":4,"baseline":1}`

pub fn old_today() -> Study {
  json.try_decode<Study>(stored_draft) else panic("it can't be read")
}

test "the versions that the first release stored keep their cycles and their tonnes" {
  shelf = salvage(stored_versions) else panic("they can't be read")
  summaries = shelf.versions.map(version => summary_of(version, 100))
  expect summaries.map(it => it.cycle) == [137.5, 132.4, 118.0]
  expect summaries.filter_map(it => it.tonnes) == [780, 810, 900]
  expect shelf.versions.all(it => it.study.shaft.zones.all(zone => zone.binds == :rising))
}

// Today as the release before locks stored it.
const today_before_locks = `{"plan":{"loading":12.0,"stages":[`
  + `{"id":1,"move":{"ramp":{"to":0.50,"time":2.0,"easing":0.0}}},{"id":2,"move":{"hold":9.5}},`
  + `{"id":3,"move":{"ramp":{"to":10.00,"time":14.0,"easing":0.5}}},{"id":4,"move":{"hold":22.5}},`
  + `{"id":5,"move":{"ramp":{"to":14.00,"time":7.0,"easing":0.5}}},{"id":6,"move":"cruise"},`
  + `{"id":7,"move":{"ramp":{"to":10.00,"time":7.0,"easing":0.5}}},{"id":8,"move":{"hold":22.5}},`
  + `{"id":9,"move":{"ramp":{"to":0.80,"time":14.0,"easing":0.5}}},{"id":10,"move":{"hold":6.0}},`
  + `{"id":11,"move":{"ramp":{"to":0.00,"time":2.0,"easing":0.0}}}],"dumping":10.0,"changeover":3.0},`
  + `"shaft":{"depth":1000.0,"top_speed":16.00,"zones":[`
  + `{"id":1,"name":"Dump scrolls","from":0.0,"to":5.0,"limit":1.00,"binds":"both"},`
  + `{"id":2,"name":"Collar","from":5.0,"to":60.0,"limit":9.00,"binds":"both"},`
  + `{"id":3,"name":"Worn guides","from":700.0,"to":860.0,"limit":10.00,"binds":"both"},`
  + `{"id":4,"name":"Loading pocket","from":998.0,"to":1000.0,"limit":1.00,"binds":"both"}]},`
  + `"hoist":{"payload":30.0,"skip_mass":28.0,"turning_mass":40.0,"rope_mass":36.0,`
  + `"rope_stiffness":440,"damping":2.0,"rated_pull":310,"peak_pull":560,"allowed_bounce":150,`
  + `"allowed_acceleration":1.20}}`

test "a version from before locks opens unlocked, with the figures that it had" {
  stored = `{"versions":[{"id":1,"name":"Today","study":` + today_before_locks + `}],"next_id":2}`
  shelf = json.try_decode<Shelf>(stored) else panic("it can't be read")
  expect shelf.versions[0].study.plan.stages.count(stage => not stage.is_locked) == 11

  summary = summary_of(shelf.versions[0], 100)
  expect summary.cycle == 147.4 and summary.tonnes == 720
  strain = summary.strain
  expect [strain.heating.value, strain.bounce.value, strain.pull.value] == [96, 119, 466]
  expect strain.acceleration.value == 71
}
