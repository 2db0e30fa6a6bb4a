// Remembers the names in a tally, to refuse a repeated log or a name that looks like another.
import /src/names { Name }
import ./bad_line { BadLine }

pub spec fn are_told_apart(load: Name, tag: Name, other_load: Name, other_tag: Name) -> Bool {
  load.look_alike_key() != other_load.look_alike_key()
    or (load == other_load and tag.look_alike_key() != other_tag.look_alike_key())
}

pub spec fn are_spelled_one_way(names: [Name]) -> Bool {
  every name in names {
    every other in names {
      name == other or name.look_alike_key() != other.look_alike_key()
    }
  }
}

// How a name was spelled where it first appeared.
data Sighting { name: Name, line: Int }

// `name` looks like the one that was sighted, so it has to be that very name.
fn Sighting.check_is_same(self, noun: Str, name: Name, line: Int) {
  if name != @name {
    fail BadLine { line, problem: "{noun} {name} looks like {noun} {@name} on line {@line}" }
  }
}

data SeenLoad { first: Sighting, tags: Map<Text, Sighting> = Map() }

// The loads so far and each one's tags, by their look-alike keys.
pub type SeenLogs { loads: Map<Text, SeenLoad> = Map() }

pub fn SeenLogs.new() -> SeenLogs { SeenLogs {} }

pub spec fn SeenLogs.has(self, load: Name, tag: Name) -> Bool {
  @loads.get(load.look_alike_key()) is some(seen)
    and seen.first.name == load
    and seen.tags.has(tag.look_alike_key())
}

pub fn SeenLogs.add(edit self, load: Name, tag: Name, line: Int) {
  claim if succeeds { @has(load, tag) }
  claim every other_load: Name, other_tag: Name {
    if succeeds and (old self).has(other_load, other_tag) {
      @has(other_load, other_tag) and are_told_apart(other_load, other_tag, load, tag)
    }
  }

  edit seen = @loads.get_or_insert_by(load.look_alike_key(), () => SeenLoad {
    first: Sighting { name: load, line },
  })

  seen.first.check_is_same("load", load, line)
  key = tag.look_alike_key()
  if seen.tags.get(key) is some(first) {
    clash = if first.name == tag { "is also" } else { "looks like log {first.name}" }
    fail BadLine { line, problem: "log {tag} of load {load} {clash} on line {first.line}" }
  }

  seen.tags[key] = Sighting { name: tag, line }
}

// The crews so far, by their look-alike keys.
pub type SeenCrews { crews: Map<Text, Sighting> = Map() }

pub fn SeenCrews.new() -> SeenCrews { SeenCrews {} }

pub spec fn SeenCrews.has(self, crew: Name) -> Bool {
  @crews.get(crew.look_alike_key()) is some(first) and first.name == crew
}

pub fn SeenCrews.add(edit self, crew: Name, line: Int) {
  claim if succeeds { @has(crew) }
  claim every other: Name {
    if (old self).has(other) { @has(other) }
  }

  edit first = @crews.get_or_insert_by(crew.look_alike_key(), () => Sighting { name: crew, line })
  first.check_is_same("crew", crew, line)
}
