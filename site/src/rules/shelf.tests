import ./example

fn version(id: Int, name: Str) -> Version { Version { id, name, study: example.today } }

fn Shelf.labels(self) -> List<Text> { @versions.map(it => "{it.id} {it.name}") }

test "a shelf is read as the first release wrote it, and gains only the new entries when it's written" {
  stored = [
    `{"versions":[{"id":7,"name":"Old","study":{"plan":{"loading":12.0,"stages":[`,
    `{"id":1,"move":{"ramp":{"to":0.50,"time":2.0,"easing":0.0}}},{"id":2,"move":{"hold":4.0}},`,
    `{"id":6,"move":"cruise"}],"dumping":10.0,"changeover":3.0},`,
    `"shaft":{"depth":1000.0,"top_speed":16.00,"zones":[]},`,
    `"hoist":{"payload":30.0,"skip_mass":28.0,"turning_mass":40.0,"rope_mass":36.0,`,
    `"rope_stiffness":440,"damping":2.0,"rated_pull":310,"peak_pull":560,"allowed_bounce":150}}}],`,
    `"next_id":9,"baseline":7}`,
  ].join("")
  shelf = json.decode<Shelf>(stored)
  expect shelf.labels() == ["7 Old"] and shelf.next_id == 9 and shelf.baseline == 7

  var written = stored.replace(`:150}`, `:150,"allowed_acceleration":1.20}`)
  for move in [`"easing":0.0}}`, `{"hold":4.0}`, `"cruise"`] {
    written = written.replace(move, move + `,"is_locked":false`)
  }

  expect json.encode(shelf) == written
}

test "a shelf that's numbered afresh keeps its baseline" {
  versions: List<Version> = [version(5, "A"), version(8, "B"), version(8, "A")]
  shelf = Shelf(StoredShelf { versions, next_id: 9, baseline: 8 })
  expect shelf.labels() == ["1 A", "2 B", "3 A (restored)"] and shelf.baseline == 2
}

test "a stored baseline that names no version isn't given to the next one" {
  expect Shelf(StoredShelf { versions: [], next_id: 1, baseline: 1 }).baseline is none
}

test "a version can be saved whatever count was stored" {
  next_id = each(Int.min_value(), 0, 1, Int.max_value())
  var shelf = Shelf(StoredShelf { versions: [version(1, "Version 2")], next_id })
  expect shelf.save(shelf.unused_name(), example.today)
  expect shelf.labels() == ["1 Version 2", "2 Version 3"]
}

test "a baseline that's put back is the baseline again, and comes back only once" {
  var shelf = example.first_shelf
  shelf.remove(1)
  for _ in 0..2 { shelf.put_back(version(1, "Today")) }
  expect shelf.labels() == ["2 Tuned to the rope", "3 Flat out", "1 Today"] and shelf.baseline == 1
}

test "a name is lengthened until it's free" {
  var shelf = Shelf {}
  for id in 7..10 { shelf.put_back(version(id, "A")) }
  expect shelf.labels() == ["1 A", "2 A (restored)", "3 A (restored) (restored)"]
}
