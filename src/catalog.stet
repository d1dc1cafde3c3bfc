// The conditions and spells that the tracker knows, and finding things by a few letters.
import unicode
import extra/fuzzy
import ./effect { Lasts }

// `lasts` is only the duration that's offered first.
pub data Entry { name: Text, lasts: Lasts }

const usual: Lasts = :until_start(:caster)

fn group(lasts: Lasts, names: Str) -> List<Entry> {
  names.split(',').map(name => Entry { name: name.trim(), lasts })
}

const entries: List<Entry> = [
  group(usual, "Blinded, Charmed, Deafened, Frightened, Incapacitated, Invisible, Paralyzed"),
  group(usual, "Poisoned, Restrained, Stunned, Dodging, Helped, Reckless Attack"),
  group(usual, "Absorb Elements, Chill Touch, Ray of Frost, Shield"),
  group(:until_end(:caster), "Blade Ward, Color Spray, Guiding Bolt, Ray of Sickness"),
  group(:until_end(:caster), "Stunning Strike, True Strike"),
  group(:until_start(:target), "Shocking Grasp"),
  group(:until_end(:target), "Command, Vicious Mockery"),
  group(:rounds(10), "Bane, Banishment, Bless, Blur, Confusion, Entangle, Faerie Fire, Fear"),
  group(:rounds(10), "Greater Invisibility, Haste, Heroism, Hideous Laughter, Hold Monster"),
  group(:rounds(10), "Hold Person, Hypnotic Pattern, Mirror Image, Rage, Sanctuary, Sleep, Slow"),
  group(:rounds(100), "Fly, Shield of Faith, Silence, Spirit Guardians"),
  group(:until_ended, "Exhaustion, Grappled, Petrified, Prone, Unconscious"),
  group(:until_ended, "Barkskin, Hex, Hunter's Mark, Invisibility, Mage Armor, Polymorph, Web"),
]
  .flat_map(some_entries => some_entries)
  .sorted_by(entry => entry.name[..])

fn keys(lines: [Str]) -> Set<Text> {
  Set.of(lines.flat_map(names => names.split(',').map(name => unicode.name_key(name))))
}

const concentration_spells = keys([
  "Bane, Banishment, Barkskin, Bless, Blur, Confusion, Entangle, Faerie Fire, Fear, Fly",
  "Greater Invisibility, Haste, Heroism, Hex, Hideous Laughter, Hold Monster, Hold Person",
  "Hunter's Mark, Hypnotic Pattern, Invisibility, Polymorph, Shield of Faith, Silence, Slow",
  "Spirit Guardians, True Strike, Web",
])

const incapacitating = keys([
  "Banishment, Hideous Laughter, Hold Monster, Hold Person, Hypnotic Pattern, Incapacitated",
  "Paralyzed, Petrified, Sleep, Stunned, Stunning Strike, Unconscious",
])

// Whether a target of this loses concentration.
pub fn incapacitates(name: Str) -> Bool { incapacitating.has(unicode.name_key(name)) }

pub fn suggests_concentration(name: Str) -> Bool {
  concentration_spells.has(unicode.name_key(name))
}

// Whether these differ only in case, or in the spaces around them.
pub spec fn is_same_name(a: Str, b: Str) -> Bool { unicode.name_key(a) == unicode.name_key(b) }

// Returns the positions of the names that match, the best first. Case never matters.
pub fn matches(typed: Str, names: [Text]) -> List<Size> {
  // A name that's typed in full comes first, whatever the others are.
  claim if names.any(name => is_same_name(name, typed)) {
    result.first() is some(at) and is_same_name(names[at], typed)
  }

  ranked = fuzzy.query(unicode.lower(typed)).best_match_indexes(names, names.size)
  key = unicode.name_key(typed)
  whole = names.find_where(name => unicode.name_key(name) == key) else return ranked
  var found = ranked.filter(at => at != whole)
  found.insert(0, whole)
  found
}

// What was typed comes last, as an effect of that name, so that any game's effects can be used.
pub fn effects_matching(typed: Str) -> List<Entry> {
  name = unicode.trim(typed)
  var found = matches(name, entries.map(entry => entry.name)).map(at => entries[at])
  is_known = found.any(entry => unicode.name_key(entry.name) == unicode.name_key(name))
  if not name.is_empty() and not is_known { found.push(Entry { name, lasts: usual }) }
  found
}
