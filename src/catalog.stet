// The conditions and spells that the tracker knows.
import unicode
import ./effect { Lasts }
import ./search

// The defaults are also the rules of an effect that the tracker doesn't know.
pub type Entry {
  pub name: Text,
  // The duration that's offered first.
  pub lasts: Lasts = :until_start(:caster),
  // Whether concentration starts on.
  concentrates: Bool = false,
  // Whether its targets lose concentration.
  incapacitates: Bool = false,
}

const entries: List<Entry> = [
  Entry { name: "Absorb Elements" },
  Entry { name: "Bane", lasts: :rounds(10), concentrates: true },
  Entry { name: "Banishment", lasts: :rounds(10), concentrates: true, incapacitates: true },
  Entry { name: "Barkskin", lasts: :until_ended, concentrates: true },
  Entry { name: "Blade Ward", lasts: :until_end(:caster) },
  Entry { name: "Bless", lasts: :rounds(10), concentrates: true },
  Entry { name: "Blinded" },
  Entry { name: "Blur", lasts: :rounds(10), concentrates: true },
  Entry { name: "Charmed" },
  Entry { name: "Chill Touch" },
  Entry { name: "Color Spray", lasts: :until_end(:caster) },
  Entry { name: "Command", lasts: :until_end(:target) },
  Entry { name: "Confusion", lasts: :rounds(10), concentrates: true },
  Entry { name: "Deafened" },
  Entry { name: "Dodging" },
  Entry { name: "Entangle", lasts: :rounds(10), concentrates: true },
  Entry { name: "Exhaustion", lasts: :until_ended },
  Entry { name: "Faerie Fire", lasts: :rounds(10), concentrates: true },
  Entry { name: "Fear", lasts: :rounds(10), concentrates: true },
  Entry { name: "Fly", lasts: :rounds(100), concentrates: true },
  Entry { name: "Frightened" },
  Entry { name: "Grappled", lasts: :until_ended },
  Entry { name: "Greater Invisibility", lasts: :rounds(10), concentrates: true },
  Entry { name: "Guiding Bolt", lasts: :until_end(:caster) },
  Entry { name: "Haste", lasts: :rounds(10), concentrates: true },
  Entry { name: "Helped" },
  Entry { name: "Heroism", lasts: :rounds(10), concentrates: true },
  Entry { name: "Hex", lasts: :until_ended, concentrates: true },
  Entry { name: "Hideous Laughter", lasts: :rounds(10), concentrates: true, incapacitates: true },
  Entry { name: "Hold Monster", lasts: :rounds(10), concentrates: true, incapacitates: true },
  Entry { name: "Hold Person", lasts: :rounds(10), concentrates: true, incapacitates: true },
  Entry { name: "Hunter's Mark", lasts: :until_ended, concentrates: true },
  Entry { name: "Hypnotic Pattern", lasts: :rounds(10), concentrates: true, incapacitates: true },
  Entry { name: "Incapacitated", incapacitates: true },
  Entry { name: "Invisibility", lasts: :until_ended, concentrates: true },
  Entry { name: "Invisible" },
  Entry { name: "Mage Armor", lasts: :until_ended },
  Entry { name: "Mirror Image", lasts: :rounds(10) },
  Entry { name: "Paralyzed", incapacitates: true },
  Entry { name: "Petrified", lasts: :until_ended, incapacitates: true },
  Entry { name: "Poisoned" },
  Entry { name: "Polymorph", lasts: :until_ended, concentrates: true },
  Entry { name: "Prone", lasts: :until_ended },
  Entry { name: "Rage", lasts: :rounds(10) },
  Entry { name: "Ray of Frost" },
  Entry { name: "Ray of Sickness", lasts: :until_end(:caster) },
  Entry { name: "Reckless Attack" },
  Entry { name: "Restrained" },
  Entry { name: "Sanctuary", lasts: :rounds(10) },
  Entry { name: "Shield" },
  Entry { name: "Shield of Faith", lasts: :rounds(100), concentrates: true },
  Entry { name: "Shocking Grasp", lasts: :until_start(:target) },
  Entry { name: "Silence", lasts: :rounds(100), concentrates: true },
  Entry { name: "Sleep", lasts: :rounds(10), incapacitates: true },
  Entry { name: "Slow", lasts: :rounds(10), concentrates: true },
  Entry { name: "Spirit Guardians", lasts: :rounds(100), concentrates: true },
  Entry { name: "Stunned", incapacitates: true },
  Entry { name: "Stunning Strike", lasts: :until_end(:caster), incapacitates: true },
  Entry { name: "True Strike", lasts: :until_end(:caster), concentrates: true },
  Entry { name: "Unconscious", lasts: :until_ended, incapacitates: true },
  Entry { name: "Vicious Mockery", lasts: :until_end(:target) },
  Entry { name: "Web", lasts: :until_ended, concentrates: true },
].sorted_by(entry => entry.name[..])

fn keys_where(is_wanted: fn(Entry) -> Bool) -> Set<Text> {
  Set.of(entries.filter(is_wanted).map(entry => unicode.name_key(entry.name)))
}

const concentration_spells = keys_where(entry => entry.concentrates)
const incapacitating = keys_where(entry => entry.incapacitates)

pub fn incapacitates(name: Str) -> Bool { incapacitating.has(unicode.name_key(name)) }

pub fn suggests_concentration(name: Str) -> Bool {
  concentration_spells.has(unicode.name_key(name))
}

// What was typed comes last, as an effect of that name, so that any game's effects can be used.
pub fn entries_matching(typed: Str) -> List<Entry> {
  name = unicode.trim(typed)
  var found = search.matches(name, entries.map(entry => entry.name)).map(at => entries[at])
  is_known = found.any(entry => unicode.name_key(entry.name) == unicode.name_key(name))
  if not name.is_empty() and not is_known { found.push(Entry { name }) }
  found
}
