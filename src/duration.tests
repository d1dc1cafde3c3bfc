// What the duration question offers for what's typed in it.
import random
import ./harness {
  Table, after, down, first_turn, gaps, one_of, party_with, some_beginnings, some_letters,
}

const count_hint = "Type a number of rounds, as in 2 or 2 rounds."

// Cleric, in its first turn, is casting `spell` on `target`, and has typed how long it lasts.
fn asked_how_long(spell: Str, target: Str, typed: Str) -> Table {
  after("{party_with(["{target} 12"])} {down}{down}a{spell}\r\r{typed}")
}

// Expects the hint in place of any row, and that Enter applies nothing and leaves the question
// open.
fn expect_refused(spell: Str, target: Str, typed: Str) {
  var table = asked_how_long(spell, target, typed)
  expect table.offers().is_empty() and table.screen.contains(count_hint)
  table.press("\r")
  expect table.effects().is_empty() and table.screen.contains("How long does {spell} last?")
  expect table.screen.contains(count_hint)
}

test read {
  "3"                     => :count("3")
  " For -02 ROU "         => :count("-02")
  "99999999999999999999r" => :count("99999999999999999999")
  "2 rnds"                => :other_number
  "for - 2"               => :other_number
  "+for 2"                => :other_number
  "٣"                     => :other_number
  "1٣"                    => :other_number
  "fo 10"                 => :words_and_number
  "end goblin 2"          => :words_and_number
  "for"                   => :words
  ""                      => :words
}

// ## Nothing typed

test "the suggested duration is first, and two that read the same are offered once" {
  expect after("{first_turn}acommand\r\r").offers() == [
    "until the end of Cleric's next turn",
    "until the start of Cleric's next turn",
    "for 10 rounds",
    "until it's ended by hand",
  ]

  offers = after("{first_turn}afly\r\r").offers()
  expect offers.size == 5 and offers[0] == "for 100 rounds"
}

// ## Counts

test "a number is a duration in rounds, which count down" {
  var table = after("{first_turn}abless\r\r3\r")
  expect table.effects() == ["Cleric's Bless on Cleric for 3 more rounds"]
  table.press("      ")
  expect table.effects() == ["Cleric's Bless on Cleric for 2 more rounds"]
  table.press("      ")
  expect table.effects() == ["Cleric's Bless on Cleric until the start of Cleric's next turn"]
}

test "a typed count of rounds is the only offer, and the effect lasts just that long" {
  (typed, wording, presses) = each(
    ("1 round", "for 1 round", 6),
    ("1r", "for 1 round", 6),
    ("2 rounds", "for 2 rounds", 12),
    ("2r", "for 2 rounds", 12),
    ("2 round", "for 2 rounds", 12),
    ("for 2", "for 2 rounds", 12),
    (" For 2 ROUNDS ", "for 2 rounds", 12),
  )

  var table = asked_how_long("stunned", "Goblin 2", typed)
  expect table.offers() == [wording]
  table.press("\r")
  expect table.news() == ["Cleric puts Stunned on Goblin 2, {wording}."]
  table.press(" ".repeat(presses - 1))
  expect table.effects().size == 1
  table.press(" ")
  expect table.news()
    == ["Round {presses / 6 + 1}", "Cleric's turn begins.", "Cleric's Stunned on Goblin 2 ends."]
}

test "a typed count isn't mistaken for the one that the spell suggests" {
  expect asked_how_long("shield of faith", "Goblin 2", "").offers()[0] == "for 100 rounds"
  expect asked_how_long("shield of faith", "Goblin 2", "1 r").offers() == ["for 1 round"]
  expect asked_how_long("shield of faith", "Goblin 2", "10 rounds").offers() == ["for 10 rounds"]
  expect asked_how_long("shield of faith", "Goblin 2", "100 rounds").offers() == ["for 100 rounds"]
}

test "a count may have a plus or leading zeros, and be as large as a bare number" {
  unit = each("", " rounds")
  expect asked_how_long("stunned", "Goblin 2", "+3{unit}").offers() == ["for 3 rounds"]
  expect asked_how_long("stunned", "Goblin 2", "010{unit}").offers() == ["for 10 rounds"]
  expect asked_how_long("stunned", "Goblin 2", "9223372036854775807{unit}").offers()
    == ["for 9,223,372,036,854,775,807 rounds"]
}

// Numbers that are in the tracker's own wordings or in a name, beside others that are drawn.
fn number_from(choice: u8, drawn: Int) -> Int { [0, 1, 2, 10, 100, -1].get(choice % 8) else drawn }

test "a count offers its own number or nothing, however it's written" (
  choices: [u8; 9],
  drawn: Int,
) {
  number = number_from(choices[0], drawn)
  gap = choices[1..5].map(choice => gaps[choice % gaps.size])
  opening = ["", "for", "FOR", "fOr"][choices[5] % 4]
  unit = ["rounds", "ROUNDS", "Rounds"][choices[6] % 3].first_bytes(choices[7] % 7)
  spell = ["stunned", "bless", "shield of faith"][choices[8] % 3]
  var table =
    asked_how_long(spell, "Goblin 2", "{gap[0]}{opening}{gap[1]}{number}{gap[2]}{unit}{gap[3]}")
  expect table.offers().size == Int(number >= 1)
  table.press("\r")
  applied = table.app.fight.effects.values.map(effect => effect.lasts)
  expect applied == if number >= 1 { [:rounds(number)] } else { [] }
}

// ## Text that is nearly a count

test "a refused count, or a number of something else, offers nothing and leaves the question open" {
  typed = each("0 rounds", "-1 round", "99999999999999999999 rounds", "1 minute", "1 nd")
  expect_refused("Stunned", "Goblin 2", typed)
}

test "text that's nearly a count offers no rounds" {
  typed = each("1 0 rounds", "1.0", "1,000", "- 1", "-+1", "fo 10", "rounds 10", "10 rounds s")
  expect asked_how_long("shield of faith", "Goblin 2", typed).offers().is_empty()
}

test "a refused count doesn't find a combatant with that number in its name" {
  number = each("0", "-1", "99999999999999999999")
  typed = each(number, "{number} r")
  expect after("nOrc {number} 12\r\rastunned\r\r{typed}").offers().is_empty()
}

test "a miswritten count offers nothing, and says how to write one" {
  typed = each("2 rnds", "2 rd", "2 turn", "2 t", "2 end", "for 2 turn", "0")
  expect_refused("Slow", "Bandit 2", typed)
}

// Some of these, such as "fo 1 r", begin the words of "for 10 rounds".
test "no letters around a number give the effect some other number of rounds" (
  choices: [u8; 3],
  drawn: Int,
  kept: [Bool; 12],
) {
  number = number_from(choices[0], drawn)
  var typed = ""
  for at, c in "for # rounds".bytes {
    if c == '#' { typed.add_int(number) } else if kept[at] { typed.push(c) }
  }

  spell = ["stunned", "bless", "shield of faith"][choices[1] % 3]
  table = asked_how_long(spell, "Goblin 2", "{typed}{down.repeat(choices[2] % 3)}\r")
  expect table.app.fight.effects.values.all(effect => {
    if effect.lasts is :rounds(rounds) { rounds == number } else { true }
  })
}

// The number is in both names, and what follows it comes from a row, so a search could find it.
test "a duration that begins with a number lasts that many rounds, or isn't applied" (seed: u64) {
  var rng = random.new(seed)
  number = [0, 1, 2, 10, 100][rng.below(5)]
  sign = ["", "", "+", "-", "+ ", "- "][rng.below(6)]
  gap = List.filled_by(3, _ => gaps[rng.below(gaps.size)])
  opening = ["", "", "for", "FOR"][rng.below(4)]
  var table = after("nForester +{number} 18\rFormorian -{number} 12\r\r {down}aslow\r\r")
  rows = table.offers()
  row = rows[rng.below(rows.size)]
  letters = one_of([some_letters(row, edit rng), some_beginnings(row, edit rng)], edit rng)
  table.press("{gap[0]}{opening}{gap[1]}{sign}{number}{gap[2]}{letters}")
  is_refused = table.offers().is_empty()
  has_hint = table.screen.contains(count_hint)
  table.press("{down.repeat(rng.below(3))}\r")
  applied = table.app.fight.effects.values.map(effect => effect.lasts)
  expect applied.all(lasts => lasts is :rounds(rounds) and rounds == number and sign != "-")
  expect applied.is_empty() == is_refused and has_hint == is_refused
  expect (table.app.dialog is some(:choosing_duration(_))) == is_refused
}

// ## Words

test "a duration is still found by a numbered name, by letters or by a bare number" {
  expect asked_how_long("stunned", "Goblin 2", "end goblin 2").offers()
    == ["until the end of Goblin 2's next turn"]
  expect asked_how_long("stunned", "Goblin 2", "rounds").offers() == ["for 10 rounds"]
  expect asked_how_long("stunned", "Goblin 2", "3").offers() == ["for 3 rounds"]
}

test "a word finds every duration in rounds, but with a number after it finds none" {
  flying = "{first_turn}afly\r\r"
  expect after("{flying}{each("rounds", "for")}").offers() == ["for 10 rounds", "for 100 rounds"]
  table = after("{flying}rounds 100")
  expect table.offers().is_empty() and table.screen.contains(count_hint)
}

test "the hint shows only while nothing is offered" {
  expect asked_how_long("slow", "Bandit 2", "2r").offers() == ["for 2 rounds"]
  expect asked_how_long("slow", "Bandit 2", "end bandit 2").offers()[0]
    == "until the end of Bandit 2's next turn"
  expect not asked_how_long("slow", "Bandit 2", each("2r", "end bandit 2", "", "for")).screen
    .contains(count_hint)
  expect asked_how_long("slow", "Bandit 2", each("zzz", "bandit 3")).screen.contains(count_hint)
}

test "a name that begins with for isn't the opening of a count" {
  table = after("nForester 2 12\r\raslow\r\r{each("forester 2", "fore 2", "f 2")}")
  expect table.offers().has("until the end of Forester 2's next turn")
}

test "a duration in words offers nothing, and says how to write a count" {
  typed = each("ten", "one", "six", "one turn", "hour", "end of this turn", "eot", "round 1")
  expect_refused("Slow", "Orc", typed)
}

test "a duration is found by the beginnings of its words, in any order and either case" {
  (typed, offer) = each(
    ("end orc", "until the end of Orc's next turn"),
    ("ORC END", "until the end of Orc's next turn"),
    ("st cl", "until the start of Cleric's next turn"),
    ("hand", "until it's ended by hand"),
    ("round", "for 10 rounds"),
    ("2r", "for 2 rounds"),
  )

  expect asked_how_long("slow", "Orc", typed).offers() == [offer]
}

test "a number in a name finds a duration only as the beginning of a word" {
  expect asked_how_long("slow", "Bandit 2", each("r2", "rnd 2")).offers().is_empty()
  expect asked_how_long("slow", "Bandit 2", "end ban 2").offers()
    == ["until the end of Bandit 2's next turn"]
}

test "a name's word finds its turns in any case, even if it begins like a number" {
  (name, typed) = each(("Tenser", "ten"), ("Éowyn", "éo"), ("éowyn", "ÉO"))
  expect asked_how_long("slow", name, typed).offers().sorted()
    == ["until the end of {name}'s next turn", "until the start of {name}'s next turn"]
}

test "in a duration's words, an accent counts and a hyphen doesn't begin a word" {
  (name, typed) = each(("Éowyn", "start e"), ("Half-Orc", "orc"))
  expect asked_how_long("slow", name, typed).offers().is_empty()
}

test "a search offers just the durations whose words it begins, or else the hint" (seed: u64) {
  set_time_limit(120s)
  var rng = random.new(seed)
  names = ["Orc", "Tenser", "Bandit 2", "Half-Orc", "Hound of the End"]
  (caster, target) = (one_of(names, edit rng), one_of(names, edit rng))
  spell = one_of(["slow", "fly", "command", "prone"], edit rng)
  asked =
    after("n{caster} 18\r{target} 12\r\r {one_of([down, "", "m{down}m"], edit rng)}a{spell}\r\r")
  rows = asked.offers()
  for _ in 0..10 {
    row = rows[rng.below(rows.size)]
    stray =
      one_of(["", "", some_letters(row, edit rng), "ten", "one", "this", "orc", "t 2"], edit rng)
    typed = "{some_beginnings(row, edit rng)} {stray} {some_beginnings(row, edit rng)}"
    var table = copy asked
    table.press(if rng.below(2) == 0 { typed } else { typed.upper_ascii() })

    wanted = search.matches(typed, rows).map(at => rows[at]).filter(offer => {
      typed.words().all(word => " {offer}".lower_ascii().contains(" {word}".lower_ascii()))
    })

    expect table.offers() == wanted and table.screen.contains(count_hint) == wanted.is_empty()
    heard = table.hear("\r")
    expect if wanted.first() is some(first) {
      heard[0].ends_with(", {first}.")
    } else {
      heard.is_empty()
    }

    expect (table.app.dialog is some(:choosing_duration(_))) == wanted.is_empty()
  }
}
