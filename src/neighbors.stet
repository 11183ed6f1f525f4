// Chooses spellings for names that have to be told apart, such as the streets of one town or the
// recipients at one door. Each name gets one spelling, for all the addresses that have it.
import ./layout { Field, Layout }
import ./lexicon { Lexicon }
import ./matching
import ./problem { Problem }
import ./rulebook { Rulebook }
import ./spellings { Candidate, Spelling }
import ./words { Words }

// What one address has left for a name. `number_length` is that of the house number or postal code
// that shares the field, or 0.
pub data Room { length: Int, number_length: Int = 0, spares: Int = 0 }

// `rooms` has an item for each address with this name. `aliases` has the readings of a town's
// listed names. A name that's spelled `by_hand` is written that way or not at all.
pub data Name {
  written: Words,
  reading: Text,
  rooms: List<Room>,
  aliases: List<Text> = [],
  by_hand: Words? = none,
}

pub type Outcome = spelled(Spelling) | queued(Problem)

pub type Round =
  | each_alone     // Each address takes as few spare fields as it can, with no need to agree.
  | fewest_spares  // Each name gets one spelling of its own, with as few spare fields as it can.
  | by_stage       // The same, but a spare field is better than the removal of a word.

// `served` is the number of the name's addresses that have room for the candidate. `resembles` is a
// neighbor that it can be taken for, now that it has lost a word or is spelled by hand.
type Option { candidate: Candidate, served: Int, resembles: Size? = none }

// Returns an outcome for each room of each name.
pub fn spell(rules: Rulebook, field: Field, names: [Name], round: Round) -> List<List<Outcome>> {
  var options = names.map(name => ranked_options(rules, field, name, round))

  // A name's own reading is kept for it, even if it turns out not to fit.
  var holders = Map<Text, Size>()
  for at, name in names {
    holders[name.reading] = at
    for alias in name.aliases { holders[alias] = at }
  }

  mark_look_alikes(rules.lexicon, field, holders, edit options)
  settle_hand_spellings(rules, field, names, edit holders, edit options)
  if round != :each_alone { share_readings(options, edit holders) }

  List.filled_by(names.size, at => {
    usable = usable_options(options[at], at, holders, round)
    names[at].rooms.map(room => {
      if usable.first_where(option => room.holds(option.candidate.spelling)) is some(option) {
        Outcome.spelled(option.candidate.spelling)
      } else {
        Outcome.queued(explain(rules.layout, field, names, at, options[at], holders, room))
      }
    })
  })
}

// A reading leaves some abbreviations as they are, so N ROAD isn't kept for NORTH ROAD. But once
// OLD NORTH ROAD is written like that, nothing tells the two apart.
fn mark_look_alikes(
  lexicon: Lexicon,
  field: Field,
  owners: Map<Text, Size>,
  edit options: [List<Option>],
) {
  if options.all(own => own.all(option => option.candidate.cost.removed == 0)) { return }

  outlines = Outlines.new(lexicon, field, owners)
  for at, edit own in options {
    for edit option in own {
      if option.candidate.cost.removed == 0 or owners.has(option.candidate.reading) { continue }
      shown = split_words(option.candidate.reading)
      option.resembles = outlines.look_alike(lexicon, field, shown, at)
    }
  }
}

// Keeps each hand spelling from the automatic ones, unless it clashes with a neighbor's name or
// hand spelling. That doesn't depend on the room for it, so every round comes to the same answer.
fn settle_hand_spellings(
  rules: Rulebook,
  field: Field,
  names: [Name],
  edit holders: Map<Text, Size>,
  edit options: [List<Option>],
) {
  lexicon = rules.lexicon
  var users_by_reading = Map<Words, List<Size>>()
  for at, name in names {
    spelling = rules.letters.plain_words(name.by_hand else continue)
    users_by_reading.get_or_insert(lexicon.reading(field, spelling), []).push(at)
  }

  if users_by_reading.is_empty() { return }

  outlines = Outlines.new(lexicon, field, holders)
  for shown, users in users_by_reading {
    reading = shown.join(" ")
    owner = holders.get(reading)

    // MILL ROAD may always be MILL RD, whatever its neighbors are spelled as.
    for at in users.filter(user => owner != user) {
      rival = owner
        else outlines.look_alike(lexicon, field, shown, at)
        else users.first_where(user => user != at)
      if rival is none { holders[reading] = at }
      for edit option in options[at] { option.resembles = rival }
    }
  }
}

// The neighbors' own names and their owners. Those that may look alike are under one key.
type Outlines { names: Map<Words, List<(Words, Size)>> }

fn Outlines.new(lexicon: Lexicon, field: Field, owners: Map<Text, Size>) -> Outlines {
  var names = Map<Words, List<(Words, Size)>>()
  for reading, owner in owners {
    name = split_words(reading)
    names.get_or_insert(lexicon.outline(field, name), []).push((name, owner))
  }

  Outlines { names }
}

// A neighbor of `own` whose name `shown` can be read as, by any meaning of their abbreviations.
fn Outlines.look_alike(self, lexicon: Lexicon, field: Field, shown: Words, own: Size) -> Size? {
  others = try @names.get(lexicon.outline(field, shown))
  others.first_where(((name, owner)) => owner != own and lexicon.look_alike(field, shown, name))?.1
}

fn split_words(text: Str) -> Words { text.words().map(word => copy word) }

// The options that this name's addresses may choose among, best first.
fn usable_options(
  options: [Option],
  name: Int,
  holders: Map<Text, Size>,
  round: Round,
) -> List<Option> {
  match round {
    :each_alone => options
      .filter(option => option.is_open_to(name, holders))
      .sorted_by(option => option.candidate.spelling.spares.size)
    :fewest_spares | :by_stage => {
      held = options.first_where(option => option.holder(holders) == name) else return []
      [held]
    }
  }
}

fn Option.is_open_to(self, name: Int, holders: Map<Text, Size>) -> Bool {
  (@holder(holders) else name) == name
}

fn Option.holder(self, holders: Map<Text, Size>) -> Size? {
  @resembles else holders.get(@candidate.reading)
}

fn Room.holds(self, spelling: Spelling) -> Bool {
  gap = if @number_length > 0 and not spelling.text.is_empty() { 1 } else { 0 }
  @number_length + gap + spelling.text.char_count() <= @length and spelling.spares.size <= @spares
}

// Returns the options that serve any address, best first. Serving more addresses comes before the
// stages, so one long house number can shorten a street for everyone on it.
fn ranked_options(rules: Rulebook, field: Field, name: Name, round: Round) -> List<Option> {
  as_written = Spelling { text: name.written.join(" ") }
  if name.by_hand is none
      and rules.letters.plain(as_written.text) == as_written.text
      and name.rooms.all(room => room.holds(as_written)) {
    candidate = Candidate { spelling: as_written, reading: name.reading }
    return [Option { candidate, served: name.rooms.size }]
  }

  candidates = if name.by_hand is some(spelling) {
    spellings.placements(rules, field, spelling)
  } else {
    spellings.candidates(rules, field, name.written)
  }

  var options = List<Option>()
  for candidate in take candidates {
    served = name.rooms.count(room => room.holds(candidate.spelling))
    if served > 0 { options.push(Option { candidate, served }) }
  }

  options.sort_by(option => {
    spares = if round == :fewest_spares { option.candidate.spelling.spares.size } else { 0 }
    (-option.served, spares, option.candidate.stage_order())
  })

  options
}

// Decides which name may use which reading. It shares out readings and not spellings, because
// MILL ROAD and MILL RD are different texts, but anyone would take them for one street.
fn share_readings(options: [List<Option>], edit holders: Map<Text, Size>) {
  // Where some have to lose, it should be those with the fewest addresses.
  order = List
    .filled_by(options.size, at => at)
    .filter(at => not options[at].is_empty())
    .sorted_by(at => -options[at][0].served)
  wishes = order.map(at => {
    open = options[at].filter(option => option.is_open_to(at, holders))
    open.filter(option => option.served == open[0].served).map(option => option.candidate.reading)
  })

  var is_served = List.filled(options.size, false)
  for reading, turn in matching.share_out(wishes) {
    holders[reading] = order[turn]
    is_served[order[turn]] = true
  }

  // A name that lost may still have a spelling that suits some of its addresses.
  for at in order.filter(at => not is_served[at]) {
    free = options[at].first_where(option => option.is_open_to(at, holders))
    if free is some(option) { holders[option.candidate.reading] = at }
  }
}

fn explain(
  layout: Layout,
  field: Field,
  names: [Name],
  at: Int,
  options: [Option],
  holders: Map<Text, Size>,
  room: Room,
) -> Problem {
  (by_hand, when) = if names[at].by_hand is some(spelling) {
    (", spelled \"{spelling.join(" ")}\" by hand,", "")
  } else {
    ("", " once it's shortened")
  }

  subject = "the {field.name} \"{names[at].written.join(" ")}\"{by_hand}"
  best = options.first_where(option => room.holds(option.candidate.spelling)) else {
    note = if room.spares < layout.spare_count {
      ", and another part needs a spare field"
    } else {
      ""
    }

    return Problem { reason: :too_long, detail: "{subject} doesn't fit{note}" }
  }

  if best.holder(holders) is some(holder) and holder != at {
    rival = names[holder].written.join(" ")
    Problem { reason: :clash, detail: "{subject} would be taken for \"{rival}\"{when}" }
  } else {
    Problem {
      reason: :too_long,
      detail: "{subject} doesn't fit as it's spelled in other addresses",
    }
  }
}
