// Reading what's typed as a duration, and choosing which durations to offer for it.
//
// Each claim is marked as a rule that users rely on, or as one that only helps a proof. The rules
// on what Enter then applies are on choose_duration, in src/dialogs.stet.
import unicode
import ./effect { Casting, Lasts, Rounds }
import ./encounter { Encounter }
import ./news
import ./search

// The kinds of text that can be typed.
pub type Typed =
  | count(number: Str)  // "3", "2r" or "for 2 rounds". Its number may be too large for an Int.
  | other_number        // Anything else that begins with a number, such as "2 rnds" or "for - 2".
  | words_and_number    // "end goblin 2" or "round 1"
  | words               // "end orc", or nothing at all

// This is shown while nothing is offered.
pub const hint = "Type a number of rounds, as in 2 or 2 rounds."

const digits = ascii_set("0123456789")

const common: List<Lasts> = [
  :until_start(:caster),
  :until_end(:caster),
  :until_start(:target),
  :until_end(:target),
  :rounds(10),
  :until_ended,
]

pub fn offers(typed: Str, fight: Encounter, draft: Casting) -> List<Lasts> {
  // Rule: once a digit is typed, no number of rounds is offered but the one that was typed.
  claim every lasts in result { has_no_other_rounds(typed, lasts) }

  // Rule: what's read as a count offers that many rounds, if it can, and no other duration.
  claim if read(typed) is :count(written) {
    if parsed_int(written) is some(number) and 1 <= number <= Int.max_value() {
      result is [:rounds(rounds)] and rounds == number
    } else {
      result.is_empty()
    }
  }

  // Rule: any other text offers a duration only if each of its words begins one of the duration's.
  claim if read(typed) is not :count(_) {
    every lasts in result { begins_words(typed, wording(fight, draft, lasts)) }
  }

  match read(typed) {
    :count(written) => {
      rounds = Rounds.of(written.to_int() else return []) else return []
      [:rounds(rounds)]
    }
    // A search would find "2 end" in "until the end of Bandit 2's next turn".
    :other_number => []
    // Only a count may choose a number of rounds, or "round 1" would find "for 10 rounds".
    :words_and_number =>
      found_by(typed, usual(fight, draft).filter(lasts => lasts is not :rounds(_)), fight, draft)
    :words => found_by(typed, usual(fight, draft), fight, draft)
  }
}

pub fn read(typed: Str) -> Typed {
  // This only helps to prove the rules about numbers.
  claim if result is :count(written) and parsed_int(written) is some(number) {
    has_only_number(typed.bytes, number)
  }

  (opening, rest) = unicode.split_prefix_where(typed, c => not unicode.is_digit(c))
  if rest.is_empty() { return :words }
  word = unicode.trim_where(opening, c => c.is_space() or c is '+' | '-')
  if word.lower_ascii() is not "" | "for" { return :words_and_number }

  // A count's digits are ASCII, and it has one sign at most, which is just before them.
  start = typed.bytes.find_where(c => c is '+' | '-' | '0'..='9') else return :other_number
  end = typed.bytes.skip(opening.size, digits)
  unit = unicode.trim(typed[end..]).lower_ascii()
  if start < opening.size - 1 or not "rounds".starts_with(unit) { return :other_number }
  prove not has_digit(typed.bytes[..start]) and not typed.bytes[..start].has('-')
  prove not has_digit(typed.bytes[end..])
  :count(typed[start..end])
}

// The suggested duration, and then the common ones. Two that read the same, as they do for a caster
// who is also the target, are listed once.
fn usual(fight: Encounter, draft: Casting) -> List<Lasts> {
  var distinct = Map<Text, Lasts>()
  for lasts in [draft.lasts] + common {
    _ = distinct.get_or_insert(wording(fight, draft, lasts), lasts)
  }

  distinct.values()
}

// The search ranks them, but alone it would find "ten" in "until the end of Orc's next turn".
fn found_by(typed: Str, durations: [Lasts], fight: Encounter, draft: Casting) -> List<Lasts> {
  wordings = durations.map(lasts => wording(fight, draft, lasts))
  search.matches(typed, wordings)
    .filter(at => begins_words(typed, wordings[at]))
    .map(at => durations[at])
}

pub fn wording(fight: Encounter, draft: Casting, lasts: Lasts) -> Text {
  news.duration_of(fight, Casting { ..draft, lasts })
}

// Whether each typed word begins one of the text's words, ignoring case.
pub fn begins_words(typed: Str, text: Str) -> Bool {
  // Rule: this is what the rules about words mean, since they and the code both call this function.
  claim result == every beginning in unicode.words(typed) {
    any word in unicode.words(text) {
      unicode.name_key(word).starts_with(unicode.name_key(beginning))
    }
  }

  keys = unicode.words(text).map(word => unicode.name_key(word))
  unicode.words(typed).all(word => keys.any(key => key.starts_with(unicode.name_key(word))))
}

// Whether a duration in rounds has the number that was typed, if any digit was.
pub spec fn has_no_other_rounds(typed: Str, lasts: Lasts) -> Bool {
  if lasts is :rounds(rounds) and has_digit(typed.bytes) { has_only_number(typed.bytes, rounds) }
}

// Whether the text has this number, with its sign, and no other digit.
pub spec fn has_only_number(text: [u8], number: Int) -> Bool {
  any start in 0..text.size {
    any end in start..=text.size {
      parsed_int(text[start..end]) == number
        and not has_digit(text[..start])
        and not text[..start].has('-')
        and not has_digit(text[end..])
    }
  }
}

spec fn has_digit(text: [u8]) -> Bool { text.any(c => c.is_digit()) }
