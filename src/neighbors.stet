// Chooses spellings for names that have to be told apart, such as the streets of one town or the
// recipients at one door. Each name gets one spelling, for all the addresses that have it.
import ./layout { Field }
import ./letters { Letters }
import ./lexicon { Lexicon }
import ./matching
import ./problem { Problem }
import ./reading_key { ReadingKey }
import ./rulebook { Rulebook }
import ./spellings { Candidate, Cost, Spelling }
import ./words { Words }

// What one address has left for a name. `number_length` is that of the house number or postal code
// that shares the field, or 0.
pub data Room { length: Int, number_length: Int = 0, spares: Int = 0 }

// `addresses` counts all that have this name, and `rooms` has an item for each that isn't queued.
// `aliases` has the readings of a town's listed names. A name that's spelled `by_hand` is written
// that way or not at all. All of these still have their listed letters.
pub data Name {
  written: Words,
  reading: ReadingKey,
  rooms: List<Room>,
  addresses: Int = 0,
  aliases: List<ReadingKey> = [],
  by_hand: Words? = none,
}

pub type Outcome = spelled(Spelling) | queued(Problem)

pub type Round =
  | each_alone     // Each address takes as few spare fields as it can, with no need to agree.
  | fewest_spares  // Each name gets one spelling of its own, with as few spare fields as it can.
  | by_stage       // The same, but a spare field is better than the removal of a word.

// The names that are spelled together. `owners` has only their own readings, each with the name
// that it's kept for, and never changes. What's settled after that goes in each option's standing.
type Neighborhood {
  rules: read Rulebook,
  field: Field,
  names: [Name],
  owners: Map<ReadingKey, Size>,
}

// `served` is the number of the name's addresses that have room for the candidate.
type Option { candidate: Candidate, served: Int, standing: Standing = :free }

type Standing =
  | free           // Nobody has its reading yet.
  | won            // Its reading has gone to the name that it spells.
  | lost_to(Size)  // It would be taken for this neighbor.

// Returns an outcome for each room of each name.
pub fn spell(rules: Rulebook, field: Field, names: [Name], round: Round) -> List<List<Outcome>> {
  neighborhood = Neighborhood { rules, field, names, owners: owners_of_names(rules.letters, names) }
  var options = List.filled_by(names.size, at => neighborhood.options(at, round))
  neighborhood.mark_look_alikes(edit options)
  neighborhood.settle_hand_spellings(edit options)
  if round != :each_alone { share_readings(edit options) }

  List.filled_by(names.size, at => {
    usable = usable_options(options[at], round)
    names[at].rooms.map(room => {
      if usable.first_where(option => room.holds(option.candidate.spelling)) is some(option) {
        Outcome.spelled(option.candidate.spelling)
      } else {
        Outcome.queued(neighborhood.explain(names[at], options[at], room))
      }
    })
  })
}

// A name's own reading is kept for it in its plain form, even if it turns out not to fit. Where
// several have one plain form, it goes to the one that's typed that way, as MUELLER is and MÜLLER
// isn't, or else to the one with the most addresses. Every round comes to the same answer.
fn owners_of_names(letters: Letters, names: [Name]) -> Map<ReadingKey, Size> {
  var owners = Map<ReadingKey, Size>(), accented = List<(ReadingKey, Size)>()
  for at, name in names {
    for reading in [name.reading] + name.aliases {
      plain = reading.plain(letters)
      if plain == reading { owners[plain] = at } else { accented.push((plain, at)) }
    }
  }

  accented.sort_by(((_, at)) => -names[at].addresses)
  for (plain, at) in accented { _ = owners.get_or_insert(plain, at) }
  owners
}

// A name's options, best first.
fn Neighborhood.options(self, at: Size, round: Round) -> List<Option> {
  if @as_written(at) is some(option) { return [option] }

  var options = ranked_options(@rules, @field, @names[at], round)
  for edit option in options { option.settle(at, @owners) }
  options
}

// The name with nothing shortened, if that suits all of its addresses and its reading is kept for
// it.
fn Neighborhood.as_written(self, at: Size) -> Option? {
  name = @names[at]
  plain = @rules.letters.plain_words(name.written)
  spelling = Spelling { text: plain.join(" ") }
  if name.by_hand is not none or not name.rooms.all(room => room.holds(spelling)) { return none }

  reading = ReadingKey.of(@rules.plain_lexicon, @field, plain)
  if @owners.get(reading) != at { return none }
  Option { candidate: Candidate { spelling, reading }, served: name.rooms.size, standing: :won }
}

// Records who has the reading of this option of `name`, if it was free and `winners` has it.
fn Option.settle(edit self, name: Size, winners: Map<ReadingKey, Size>) {
  if @standing == :free and winners.get(@candidate.reading) is some(winner) {
    @standing = if winner == name { :won } else { :lost_to(winner) }
  }
}

fn settle_all(edit options: [List<Option>], winners: Map<ReadingKey, Size>) {
  for at, edit own in options {
    for edit option in own { option.settle(at, winners) }
  }
}

fn Option.is_open(self) -> Bool { @standing is :free | :won }

// A reading leaves some abbreviations as they are, so N ROAD isn't kept for NORTH ROAD. But once
// OLD NORTH ROAD is written like that, nothing tells the two apart. Nor can a name whose plain form
// is a neighbor's get by on an abbreviation, as MÜLLER COMPANY would as MUELLER CO.
fn Neighborhood.mark_look_alikes(self, edit options: [List<Option>]) {
  is_displaced =
    List.filled_by(@names.size, at => @owners.get(@names[at].reading.plain(@rules.letters)) != at)
  if not is_displaced.has(true)
      and options.all(own => own.all(option => option.candidate.cost.removed == 0)) {
    return
  }

  lexicon = @rules.plain_lexicon
  outlines = Outlines.new(lexicon, @field, @owners)
  for at, edit own in options {
    for edit option in own {
      may_resemble = option.candidate.cost.removed > 0 or is_displaced[at]
      if not may_resemble or option.standing != :free { continue }
      rival = outlines.look_alike(lexicon, @field, option.candidate.reading, at) else continue
      option.standing = :lost_to(rival)
    }
  }
}

// Keeps each hand spelling from the automatic ones, unless it clashes with a neighbor's name or
// hand spelling. That doesn't depend on the room for it, so every round comes to the same answer.
fn Neighborhood.settle_hand_spellings(self, edit options: [List<Option>]) {
  lexicon = @rules.plain_lexicon
  var users_by_reading = Map<ReadingKey, List<Size>>()
  for at, name in @names {
    spelling = @rules.letters.plain_words(name.by_hand else continue)
    users_by_reading.get_or_insert(ReadingKey.of(lexicon, @field, spelling), []).push(at)
  }

  if users_by_reading.is_empty() { return }

  outlines = Outlines.new(lexicon, @field, @owners)
  var winners = Map<ReadingKey, Size>()
  for reading, users in users_by_reading {
    owner = @owners.get(reading)

    // MILL ROAD may always be MILL RD, whatever its neighbors are spelled as.
    for at in users.filter(user => owner != user) {
      rival = owner
        else outlines.look_alike(lexicon, @field, reading, at)
        else users.first_where(user => user != at)
      if rival is some(neighbor) {
        for edit option in options[at] { option.standing = :lost_to(neighbor) }
      } else {
        winners[reading] = at
      }
    }
  }

  settle_all(edit options, winners)
}

// The neighbors' own names and their owners. Those that may look alike are under one key.
type Outlines { names: Map<Words, List<(Words, Size)>> }

fn Outlines.new(lexicon: Lexicon, field: Field, owners: Map<ReadingKey, Size>) -> Outlines {
  var names = Map<Words, List<(Words, Size)>>()
  for reading, owner in owners {
    name = reading.words()
    names.get_or_insert(lexicon.outline(field, name), []).push((name, owner))
  }

  Outlines { names }
}

// A neighbor of `own` whose name this reading can be taken for, by any meaning of their
// abbreviations.
fn Outlines.look_alike(
  self,
  lexicon: Lexicon,
  field: Field,
  reading: ReadingKey,
  own: Size,
) -> Size? {
  shown = reading.words()
  others = try @names.get(lexicon.outline(field, shown))
  others.first_where(((name, owner)) => owner != own and lexicon.look_alike(field, shown, name))?.1
}

// The options that this name's addresses may choose among, best first.
fn usable_options(options: [Option], round: Round) -> List<Option> {
  match round {
    :each_alone => options
      .filter(option => option.is_open())
      .sorted_by(option => option.candidate.spelling.spares.size)
    :fewest_spares | :by_stage => {
      won = options.first_where(option => option.standing == :won) else return []
      [won]
    }
  }
}

fn Room.holds(self, spelling: Spelling) -> Bool {
  gap = if @number_length > 0 and not spelling.text.is_empty() { 1 } else { 0 }
  @number_length + gap + spelling.text.char_count() <= @length and spelling.spares.size <= @spares
}

// Returns the options that serve any address, best first. Serving more addresses comes before the
// stages, so one long house number can shorten a street for everyone on it.
fn ranked_options(rules: Rulebook, field: Field, name: Name, round: Round) -> List<Option> {
  candidates = if name.by_hand is some(spelling) {
    spellings.placements(rules, field, spelling)
  } else {
    spellings.candidates(rules, field, name.written)
  }

  var options = List<Option>()
  for candidate in take candidates {
    served = name.rooms.count(room => room.holds(candidate.spelling))
    if served > 0 { options.push(Option { candidate, served }) }
  }

  options.sort_by(option => {
    spares = if round == :fewest_spares { option.candidate.spelling.spares.size } else { 0 }
    (-option.served, spares, option.candidate.stage_order())
  })

  options
}

// Decides which name may use which reading. It shares out readings and not spellings, because
// MILL ROAD and MILL RD are different texts, but anyone would take them for one street.
fn share_readings(edit options: [List<Option>]) {
  // Where some have to lose, it should be those with the fewest addresses.
  order = List
    .filled_by(options.size, at => at)
    .filter(at => not options[at].is_empty())
    .sorted_by(at => -options[at][0].served)
  wishes = order.map(at => best_open_readings(options[at]))

  var winners = Map<ReadingKey, Size>(), is_served = List.filled(options.size, false)
  for reading, turn in matching.share_out(wishes) {
    winners[reading] = order[turn]
    is_served[order[turn]] = true
  }

  // A name that lost may still have a spelling that suits some of its addresses.
  for at in order.filter(at => not is_served[at]) {
    for option in options[at] {
      if option.is_open() and not winners.has(option.candidate.reading) {
        winners[option.candidate.reading] = at
        break
      }
    }
  }

  settle_all(edit options, winners)
}

// The readings of the open options that serve the most addresses, best first.
fn best_open_readings(options: [Option]) -> List<ReadingKey> {
  best = options.first_where(option => option.is_open()) else return []
  options.filter_map(option => {
    if option.is_open() and option.served == best.served { option.candidate.reading } else { none }
  })
}

// Why an address got none of its name's options, going by the best that it has room for.
fn Neighborhood.explain(self, name: Name, options: [Option], room: Room) -> Problem {
  by_hand = if name.by_hand is some(spelling) {
    ", spelled \"{spelling.join(" ")}\" by hand,"
  } else {
    ""
  }

  subject = "the {@field.name} \"{name.written.join(" ")}\"{by_hand}"
  best = options.first_where(option => room.holds(option.candidate.spelling)) else {
    lacks_spare = room.spares < @rules.layout.spare_count
    note = if lacks_spare { ", and another part needs a spare field" } else { "" }
    return Problem { reason: :too_long, detail: "{subject} doesn't fit{note}" }
  }

  match best.standing {
    :lost_to(neighbor) => {
      rival = @names[neighbor].written.join(" ")
      change = change_made(@rules.letters, name, best.candidate)
      Problem { reason: :clash, detail: "{subject} would be taken for \"{rival}\"{change}" }
    }
    :free | :won => Problem {
      reason: :too_long,
      detail: "{subject} doesn't fit as it's spelled in other addresses",
    }
  }
}

// The end of a clash's sentence, which says what the candidate does to the name.
fn change_made(letters: Letters, name: Name, candidate: Candidate) -> Str {
  if name.by_hand is not none { return "" }
  is_same_name = candidate.cost == Cost {} or candidate.reading == name.reading.plain(letters)
  if is_same_name { " once letters are replaced" } else { " once it's shortened" }
}
