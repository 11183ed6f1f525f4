// Chooses spellings for names that have to be told apart, such as the streets of one town or the
// recipients at one door. Each name gets one spelling, for all the addresses that have it.
import ./layout { Field }
import ./letters { Letters }
import ./lexicon { Lexicon }
import ./matching
import ./problem { Problem }
import ./rulebook { Rulebook }
import ./spellings { Candidate, Cost, Spelling }
import ./words { Words }

// What one address has left for a name. `number_length` is that of the house number or postal code
// that shares the field, or 0.
pub data Room { length: Int, number_length: Int = 0, spares: Int = 0 }

// `addresses` counts all that have this name, and `rooms` has an item for each that isn't queued.
// `aliases` has the readings of a town's listed names. A name that's spelled `by_hand` is written
// that way or not at all. All of these still have their listed letters.
pub data Name {
  written: Words,
  reading: Text,
  rooms: List<Room>,
  addresses: Int = 0,
  aliases: List<Text> = [],
  by_hand: Words? = none,
}

pub type Outcome = spelled(Spelling) | queued(Problem)

pub type Round =
  | each_alone     // Each address takes as few spare fields as it can, with no need to agree.
  | fewest_spares  // Each name gets one spelling of its own, with as few spare fields as it can.
  | by_stage       // The same, but a spare field is better than the removal of a word.

// `served` is the number of the name's addresses that have room for the candidate. `resembles` is a
// neighbor that it can be taken for, as `mark_look_alikes` and `settle_hand_spellings` find.
type Option { candidate: Candidate, served: Int, resembles: Size? = none }

// Returns an outcome for each room of each name.
pub fn spell(rules: Rulebook, field: Field, names: [Name], round: Round) -> List<List<Outcome>> {
  var holders = owners_of_names(rules.letters, names)
  var options = List.filled_by(names.size, at => {
    if as_written(rules, field, names[at]) is some(option) and option.holder(holders) == at {
      return [option]
    }

    ranked_options(rules, field, names[at], round)
  })

  mark_look_alikes(rules, field, names, holders, edit options)
  settle_hand_spellings(rules, field, names, edit holders, edit options)
  if round != :each_alone { share_readings(options, edit holders) }

  List.filled_by(names.size, at => {
    usable = usable_options(options[at], at, holders, round)
    names[at].rooms.map(room => {
      if usable.first_where(option => room.holds(option.candidate.spelling)) is some(option) {
        Outcome.spelled(option.candidate.spelling)
      } else {
        Outcome.queued(explain(rules, field, names, at, options[at], holders, room))
      }
    })
  })
}

// A name's own reading is kept for it in its plain form, even if it turns out not to fit. Where
// several have one plain form, it goes to the one that's typed that way, as MUELLER is and MÜLLER
// isn't, or else to the one with the most addresses. Every round comes to the same answer.
fn owners_of_names(letters: Letters, names: [Name]) -> Map<Text, Size> {
  var owners = Map<Text, Size>(), accented = List<(Text, Size)>()
  for at, name in names {
    for reading in [name.reading] + name.aliases {
      plain = letters.plain(reading)
      if plain == reading { owners[plain] = at } else { accented.push((plain, at)) }
    }
  }

  accented.sort_by(((_, at)) => -names[at].addresses)
  for (plain, at) in accented { _ = owners.get_or_insert(plain, at) }
  owners
}

// A reading leaves some abbreviations as they are, so N ROAD isn't kept for NORTH ROAD. But once
// OLD NORTH ROAD is written like that, nothing tells the two apart. Nor can a name whose plain form
// is a neighbor's get by on an abbreviation, as MÜLLER COMPANY would as MUELLER CO.
fn mark_look_alikes(
  rules: Rulebook,
  field: Field,
  names: [Name],
  owners: Map<Text, Size>,
  edit options: [List<Option>],
) {
  is_displaced =
    List.filled_by(names.size, at => owners.get(rules.letters.plain(names[at].reading)) != at)
  if not is_displaced.has(true)
      and options.all(own => own.all(option => option.candidate.cost.removed == 0)) {
    return
  }

  lexicon = rules.plain_lexicon
  outlines = Outlines.new(lexicon, field, owners)
  for at, edit own in options {
    for edit option in own {
      may_resemble = option.candidate.cost.removed > 0 or is_displaced[at]
      if not may_resemble or owners.has(option.candidate.reading) { continue }
      shown = split_words(option.candidate.reading)
      option.resembles = outlines.look_alike(lexicon, field, shown, at)
    }
  }
}

// Keeps each hand spelling from the automatic ones, unless it clashes with a neighbor's name or
// hand spelling. That doesn't depend on the room for it, so every round comes to the same answer.
fn settle_hand_spellings(
  rules: Rulebook,
  field: Field,
  names: [Name],
  edit holders: Map<Text, Size>,
  edit options: [List<Option>],
) {
  lexicon = rules.plain_lexicon
  var users_by_reading = Map<Words, List<Size>>()
  for at, name in names {
    spelling = rules.letters.plain_words(name.by_hand else continue)
    users_by_reading.get_or_insert(lexicon.reading(field, spelling), []).push(at)
  }

  if users_by_reading.is_empty() { return }

  outlines = Outlines.new(lexicon, field, holders)
  for shown, users in users_by_reading {
    reading = shown.join(" ")
    owner = holders.get(reading)

    // MILL ROAD may always be MILL RD, whatever its neighbors are spelled as.
    for at in users.filter(user => owner != user) {
      rival = owner
        else outlines.look_alike(lexicon, field, shown, at)
        else users.first_where(user => user != at)
      if rival is none { holders[reading] = at }
      for edit option in options[at] { option.resembles = rival }
    }
  }
}

// The neighbors' own names and their owners. Those that may look alike are under one key.
type Outlines { names: Map<Words, List<(Words, Size)>> }

fn Outlines.new(lexicon: Lexicon, field: Field, owners: Map<Text, Size>) -> Outlines {
  var names = Map<Words, List<(Words, Size)>>()
  for reading, owner in owners {
    name = split_words(reading)
    names.get_or_insert(lexicon.outline(field, name), []).push((name, owner))
  }

  Outlines { names }
}

// A neighbor of `own` whose name `shown` can be read as, by any meaning of their abbreviations.
fn Outlines.look_alike(self, lexicon: Lexicon, field: Field, shown: Words, own: Size) -> Size? {
  others = try @names.get(lexicon.outline(field, shown))
  others.first_where(((name, owner)) => owner != own and lexicon.look_alike(field, shown, name))?.1
}

fn split_words(text: Str) -> Words { text.words().map(word => copy word) }

// The options that this name's addresses may choose among, best first.
fn usable_options(
  options: [Option],
  name: Int,
  holders: Map<Text, Size>,
  round: Round,
) -> List<Option> {
  match round {
    :each_alone => options
      .filter(option => option.is_open_to(name, holders))
      .sorted_by(option => option.candidate.spelling.spares.size)
    :fewest_spares | :by_stage => {
      held = options.first_where(option => option.holder(holders) == name) else return []
      [held]
    }
  }
}

fn Option.is_open_to(self, name: Int, holders: Map<Text, Size>) -> Bool {
  (@holder(holders) else name) == name
}

fn Option.holder(self, holders: Map<Text, Size>) -> Size? {
  @resembles else holders.get(@candidate.reading)
}

fn Room.holds(self, spelling: Spelling) -> Bool {
  gap = if @number_length > 0 and not spelling.text.is_empty() { 1 } else { 0 }
  @number_length + gap + spelling.text.char_count() <= @length and spelling.spares.size <= @spares
}

// The name with nothing shortened, if that suits all of its addresses.
fn as_written(rules: Rulebook, field: Field, name: Name) -> Option? {
  plain = rules.letters.plain_words(name.written)
  spelling = Spelling { text: plain.join(" ") }
  if name.by_hand is not none or not name.rooms.all(room => room.holds(spelling)) { return none }

  reading = rules.plain_lexicon.reading(field, plain).join(" ")
  Option { candidate: Candidate { spelling, reading }, served: name.rooms.size }
}

// Returns the options that serve any address, best first. Serving more addresses comes before the
// stages, so one long house number can shorten a street for everyone on it.
fn ranked_options(rules: Rulebook, field: Field, name: Name, round: Round) -> List<Option> {
  candidates = if name.by_hand is some(spelling) {
    spellings.placements(rules, field, spelling)
  } else {
    spellings.candidates(rules, field, name.written)
  }

  var options = List<Option>()
  for candidate in take candidates {
    served = name.rooms.count(room => room.holds(candidate.spelling))
    if served > 0 { options.push(Option { candidate, served }) }
  }

  options.sort_by(option => {
    spares = if round == :fewest_spares { option.candidate.spelling.spares.size } else { 0 }
    (-option.served, spares, option.candidate.stage_order())
  })

  options
}

// Decides which name may use which reading. It shares out readings and not spellings, because
// MILL ROAD and MILL RD are different texts, but anyone would take them for one street.
fn share_readings(options: [List<Option>], edit holders: Map<Text, Size>) {
  // Where some have to lose, it should be those with the fewest addresses.
  order = List
    .filled_by(options.size, at => at)
    .filter(at => not options[at].is_empty())
    .sorted_by(at => -options[at][0].served)
  wishes = order.map(at => {
    open = options[at].filter(option => option.is_open_to(at, holders))
    open.filter(option => option.served == open[0].served).map(option => option.candidate.reading)
  })

  var is_served = List.filled(options.size, false)
  for reading, turn in matching.share_out(wishes) {
    holders[reading] = order[turn]
    is_served[order[turn]] = true
  }

  // A name that lost may still have a spelling that suits some of its addresses.
  for at in order.filter(at => not is_served[at]) {
    free = options[at].first_where(option => option.is_open_to(at, holders))
    if free is some(option) { holders[option.candidate.reading] = at }
  }
}

fn explain(
  rules: Rulebook,
  field: Field,
  names: [Name],
  at: Int,
  options: [Option],
  holders: Map<Text, Size>,
  room: Room,
) -> Problem {
  by_hand = if names[at].by_hand is some(spelling) {
    ", spelled \"{spelling.join(" ")}\" by hand,"
  } else {
    ""
  }

  subject = "the {field.name} \"{names[at].written.join(" ")}\"{by_hand}"
  best = options.first_where(option => room.holds(option.candidate.spelling)) else {
    note = if room.spares < rules.layout.spare_count {
      ", and another part needs a spare field"
    } else {
      ""
    }

    return Problem { reason: :too_long, detail: "{subject} doesn't fit{note}" }
  }

  if best.holder(holders) is some(holder) and holder != at {
    rival = names[holder].written.join(" ")
    when = if names[at].by_hand is not none {
      ""
    } else if best.candidate.cost == Cost {}
        or best.candidate.reading == rules.letters.plain(names[at].reading) {
      " once letters are replaced"
    } else {
      " once it's shortened"
    }

    Problem { reason: :clash, detail: "{subject} would be taken for \"{rival}\"{when}" }
  } else {
    Problem {
      reason: :too_long,
      detail: "{subject} doesn't fit as it's spelled in other addresses",
    }
  }
}
