// Reorganizes drawn trees, and compares the report with a slow model of --moves and --unlisted.
import random
import zone { Zone }
import ./casing { Case }
import ./inquiry { Given }
import ./paste { Paste }
import ./samples { Written, a_file, a_folder, listing_of, report_with_moves, tree_of }
import ./tree { Facts }

// With so few names and sizes, many things look alike. Anything with no size is a folder.
type Name = a | b | c | d
type Bytes = Int where 0 <= it <= 3
data Thing { path: Text, size: Int? }

// Each number chooses among the things, or the folders, that there are by then.
data Drawn { parent: u8, name: Name, size: Bytes? }

type Step =
  | add(Drawn)
  | move(which: u8, parent: u8, name: Name?)
  | duplicate(which: u8, parent: u8, name: Name?)
  | delete(which: u8)
  | grow(which: u8)

fn Thing.name(self) -> Str { @path.cut_last('/').1 else "" }

fn Thing.parent(self) -> Str { @path.cut_last('/').0 }

fn Thing.is_below(self, other: Thing) -> Bool { @path.starts_with("{other.path}/") }

fn Thing.is_evidence(self) -> Bool { (@size else 0) > 0 }

// Every path starts with "./", which the report leaves out.
fn Thing.shown(self) -> Str { @path.trim_prefix("./") }

fn Thing.quoted(self) -> Text { "\"{@shown()}\"" }

fn some_folder(things: [Thing], number: u8) -> Text {
  folders = things.filter(thing => thing.size is none)
  folders.get(Int(number) % (folders.size + 1))?.path else "."
}

fn apply(edit things: List<Thing>, step: Step) {
  if step is :add(drawn) {
    path = "{some_folder(things, drawn.parent)}/{drawn.name.name}"
    if not things.any(thing => thing.path == path) { things.push(Thing { path, size: drawn.size }) }
    return
  }

  (:move(which, _, _) | :duplicate(which, _, _) | :delete(which) | :grow(which)) = step else return
  if things.is_empty() or things.size > 40 { return }
  chosen = things[Int(which) % things.size]
  (whole, rest) = (
    things.filter(thing => thing == chosen or thing.is_below(chosen)),
    things.filter(thing => thing != chosen and not thing.is_below(chosen)),
  )
  match step {
    :move(_, parent, name) | :duplicate(_, parent, name) => {
      path = "{some_folder(rest, parent)}/{name?.name else chosen.name()}"
      if things.any(thing => thing.path == path) { return }
      copies =
        whole.map(thing => Thing { ..thing, path: path + thing.path.trim_prefix(chosen.path) })
      things = (if step is :move(_, _, _) { rest } else { things }) + copies
    }
    :delete(_) => things = rest
    else => things = rest + [Thing { ..chosen, size: (chosen.size else 0) + 1 }]
  }
}

fn files_of(things: [Thing]) -> List<(Text, Facts)> {
  things.map(thing => (Text(thing.shown()), thing.size.map(size => a_file(size)) else a_folder()))
}

// An entry is missing until it's `settled`. `lines` has what the report says of each.
type Model {
  case: Case,
  listed: List<Thing>,
  present: List<Thing>,
  spare: List<Thing>,
  settled: Set<Text> = Set(),
  lines: Map<Text, Text> = Map(),
}

fn Model.is_same(self, a: Str, b: Str) -> Bool {
  a == b or (@case is :ignored and a.lower_ascii() == b.lower_ascii())
}

fn Model.missing(self) -> List<Thing> { @listed.filter(entry => not @settled.has(entry.path)) }

fn Model.say(edit self, entry: Thing, line: Text) {
  @lines[entry.path] = line
  _ = @settled.add(entry.path)
}

fn kind(thing: Thing) -> Str {
  if thing.size is none { "folder" } else { "file" }
}

// Judges what's missing directly in a listed folder, among what's spare in a present one.
fn Model.judge(edit self, listed_folder: Str, present_folder: Str?, reason: Str) {
  for entry in @missing().filter(entry => entry.parent() == listed_folder) {
    found = copy @spare.first_where(
      thing => thing.parent() == present_folder and @is_same(thing.name(), entry.name())
    )
    if found is none {
      @lines[entry.path] = "missing {entry.shown()}{reason}"
      @judge(entry.path, none, " its folder is missing")
    }

    thing = found else continue
    @spare.retain(other => other != thing)
    note: Text = if thing.name() == entry.name() { "" } else { " listed as \"{entry.name()}\"" }
    last_note = note.replace(" listed", "; listed")
    if kind(entry) != kind(thing) {
      @say(entry, "changed {thing.shown()} was a {kind(entry)}, now a {kind(thing)}{last_note}")
      @judge(entry.path, none, " its folder is no longer a folder")
    } else if entry.size is some(was) and thing.size is some(now) and was != now {
      @say(
        entry,
        "changed {thing.shown()} size was {was}, now {now.with_noun("byte", "bytes")}{last_note}",
      )
    } else {
      @say(entry, "consistent {thing.shown()}{note}")
      @judge(entry.path, thing.path, "")
    }
  }
}

data Claim { entry: Thing, place: Thing, rank: (Int, Int, Bool) = (0, 0, false) }

fn Model.folder_claims(self) -> List<Claim> {
  var claims = List<Claim>()
  for entry in @missing().filter(entry => entry.size is none) {
    for place in @spare.filter(thing => thing.size is none) {
      score = @missing().count(inner => {
        inner.is_evidence()
          and inner.is_below(entry)
          and @spare.any(
            thing => thing.size == inner.size
              and thing.is_below(place)
              and @is_same(thing.path.trim_prefix(place.path), inner.path.trim_prefix(entry.path))
          )
      })

      if 2 * score > @listed.count(inner => inner.is_evidence() and inner.is_below(entry)) {
        rank = (score, -place.path.count("/"), @is_same(place.name(), entry.name()))
        claims.push(Claim { entry, place, rank })
      }
    }
  }

  best = claims.map(one => one.rank).max()
  claims.filter(one => one.rank == best)
}

fn Model.file_claims(self) -> List<Claim> {
  @missing().filter(entry => entry.is_evidence()).flat_map(entry => {
    @spare
      .filter(place => place.size == entry.size and @is_same(place.name(), entry.name()))
      .map(place => Claim { entry, place })
  })
}

fn Claim.is_exact(self) -> Bool { @entry.name() == @place.name() }

fn Model.settle(edit self, all_claims: [Claim]) {
  claims = all_claims.filter(one => {
    one.is_exact()
      or not all_claims.any(
        other => other.is_exact() and (other.entry == one.entry or other.place == one.place)
      )
  })

  for entry in @missing() {
    places =
      claims.filter(one => one.entry == entry).map(one => one.place).sorted_by(place => place.path)
    if places.is_empty() or @settled.has(entry.path) { continue }
    has_rival = claims.any(one => one.entry != entry and places.has(one.place))
    if places is [place] and not has_rival {
      @say(entry, "changed {place.shown()} moved from {entry.quoted()}")
      @spare.retain(other => other != place)
      @judge(entry.path, place.path, "")
      continue
    }

    var named = places.first_items(3).map(place => place.quoted()).join(" or ")
    if places.size > 3 { named.add(" or {places.size - 3} more") }
    if has_rival { named.add(", but so could another entry") }
    @say(entry, "unknown {entry.shown()} could have moved to {named}")
    @spare.retain(thing => not places.any(place => thing == place or thing.is_below(place)))
    for inner in @missing().filter(inner => inner.is_below(entry)) {
      @say(inner, "unknown {inner.shown()} its folder couldn't be identified")
    }
  }
}

fn Model.hint(self, entry: Thing) -> Thing? {
  if not entry.is_evidence() { return none }
  if @spare.filter(thing => thing.size == entry.size) is [only] { return only }
  namesakes =
    @spare.filter(thing => thing.size is not none and @is_same(thing.name(), entry.name()))
  if namesakes.filter(thing => thing.name() == entry.name()) is [only] { return only }
  if namesakes is [only] { only } else { none }
}

fn Model.line(self, entry: Thing) -> Text {
  line = @lines[entry.path]
  if @settled.has(entry.path) { return line }
  hinted = @hint(entry) else return line
  if @missing().count(other => @hint(other) == hinted) > 1 { return line }
  "{line}{if line.contains("its folder") { ";" } else { "" }} perhaps {hinted.quoted()}"
}

fn Model.unlisted(self) -> List<Text> {
  wholes =
    @spare.filter(thing => @present.all(inner => not inner.is_below(thing) or @spare.has(inner)))
  shown = @spare.filter(thing => not wholes.any(whole => thing.is_below(whole)))
  shown.sorted_by(thing => thing.path).map(thing => {
    count = if wholes.has(thing) { @present.count(inner => inner.is_below(thing)) } else { 0 }
    "unlisted {thing.shown()}{if count > 0 { " with {count} more inside" } else { "" }}"
  })
}

fn expected_report(listed: List<Thing>, present: List<Thing>, case: Case) -> List<Text> {
  var model = Model { case, listed, present, spare: present }
  model.judge(".", ".", "")
  while not model.folder_claims().is_empty() { model.settle(model.folder_claims()) }
  model.settle(model.file_claims())
  listed.map(entry => model.line(entry)) + model.unlisted() + ["Unlisted: {model.spare.size}"]
}

// Each bit chooses some of the names to put in capitals. No folder gets two that differ only in
// case.
fn with_capitals(things: [Thing], bits: u64) -> List<Thing> {
  things.map(thing => {
    var path = "", bit = 0
    for byte in thing.path.bytes {
      bit = (bit * 7 + Int(byte)) % 61
      path.add(if (bits >> bit) % 2 == 1 { "{Char(byte)}".upper_ascii() } else { "{Char(byte)}" })
    }

    Thing { ..thing, path }
  })
}

// These choose the capitals in the listing, and in the tree.
data Capitals { listed: u64 = 0, present: u64 = 0, case: Case = :matters }

fn expect_agreement(drawn: [Drawn], steps: [Step], capitals: Capitals = Capitals {}) {
  var things = List<Thing>()
  for one in drawn { apply(edit things, :add(one)) }
  before = with_capitals(things, capitals.listed)
  Written { lines, paths } = listing_of(files_of(before))
  listed = paths.values().flat_map(path => before.filter(thing => thing.shown() == path))
  for step in steps { apply(edit things, step) }
  things = with_capitals(things, capitals.present)

  given = Given { zone: Zone.new_utc(), block_size: 1, case: capitals.case }
  report = report_with_moves(Paste { lines }, tree_of(files_of(things)), given)
  expect report.map(line => Text(line.cut(' ').1 else ""))
    == expected_report(listed, things, capitals.case)
}

test "the report on a reorganized tree is the model's" (drawn: List<Drawn>, steps: List<Step>) {
  expect_agreement(drawn, steps)
}

test "the same if capitals have changed" (
  drawn: List<Drawn>,
  steps: List<Step>,
  capitals: Capitals,
) {
  expect_agreement(drawn, steps, capitals)
}

// Drawn lists are mostly too short for folders to compete.
test "the same with more in the tree" (seed: u64) {
  var rng = random.new(seed)
  drawn = List.filled_by(24, _ => Drawn {
    parent: u8(rng.below(256)),
    name: Name.all[rng.below(4)],
    size: if rng.below(3) == 0 { none } else { Bytes.of(rng.below(3)) },
  })

  steps = List.filled_by(8, _ => {
    (which, parent, name) = (u8(rng.below(12)), u8(rng.below(256)), Name.all.get(rng.below(6)))
    match rng.below(8) {
      0 => Step.delete(parent)
      1 => :grow(parent)
      2 | 3 => :duplicate(which, parent, name)
      else => :move(which, parent, name)
    }
  })

  expect_agreement(drawn, steps)
  for case in Case.all {
    expect_agreement(drawn, steps, Capitals {
      listed: u64(rng.below(1 << 61)),
      present: u64(rng.below(1 << 61)),
      case,
    })
  }
}
