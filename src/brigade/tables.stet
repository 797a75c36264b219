// The brigade's tables: who and what it has, and the numbers that its rules use.
import json { Json }
import time
import unicode

// The name of a rescuer, a breathing set, a role or a kind of practice.
pub type Name = Text where is_name(it), "must be a name, on one line"

fn is_name(text: Str) -> Bool {
  not text.is_blank() and not text.chars.any(char => char.is_unsafe_to_print())
}

// The upper limit keeps the number of places in all the teams from overflowing.
pub type Count = Int where 1 <= it <= 65_535

pub type Celsius = Decimal(2)

// A length of time that's written as text, such as "90d" or "1h30m".
pub data Span { length: Duration } where length >= 0s

pub Span is Shown {
  fn text(self) -> Text { time.format_duration(@length) }
}

pub Span is FromText {
  misfit = "must be a length of time, such as 90d or 1h30m"

  fn read(text: Str) -> Span? {
    length = try time.parse_duration(text)
    if length >= 0s { Span { length } } else { none }
  }
}

// One kind of practice that every rescuer has to keep up.
pub data Practice {
  sessions: Count,
  within: Span,
  call_outs: Size = 0,  // How many of the sessions may be real call-outs.
  // A session only counts if it meets all of these.
  from_length: Span = Span { length: 0s },
  from_celsius: Celsius? = none,
  needs_set: Bool = true,
}

// Work that's at least this hot and this long is hot work, and calls for this much rest.
pub data HeatRow { from_celsius: Celsius, from_length: Span = Span { length: 0s }, rest: Span }

// Each hot shift that ended at most `repeat_within` before another began adds `repeat_adds` to the
// later one's rest.
pub data Heat {
  rows: List<HeatRow>,
  repeat_within: Span,
  repeat_adds: Span,
  join_within: Span = Span { length: 0s },  // The longest break that doesn't end a shift.
}

pub data Upkeep { service_lasts: Span, check_lasts: Span }

pub data Tables {
  team: Map<Name, Count>,  // Each role's places in one team, with the most important role first.
  minimum_teams: Count,    // How many deployable teams the brigade has to have.
  clearance_lasts: Span,
  practice: Map<Name, Practice>,
  heat: Heat,
  upkeep: Upkeep,
  rescuers: Map<Name, List<Name>>,  // The roles that each rescuer is qualified for.
  sets: List<Name>,
  retired: List<Name> = [],  // Rescuers, sets and kinds of practice that only the history names.
}

pub Tables is Json

pub type TablesError =
  | malformed(Text)
  | empty_team
  | listed_twice(Name)
  | no_role(rescuer: Name)
  | unknown_role(rescuer: Name, role: Name)

pub TablesError is Shown {
  fn text(self) -> Text {
    match self {
      :malformed(reason) => reason
      :empty_team => "a team needs at least one role"
      :listed_twice(name) => "{name} is listed twice"
      :no_role(rescuer) => "{rescuer} has no role"
      :unknown_role(rescuer, role) => "{rescuer} has the role {role}, which isn't in the team"
    }
  }
}

// Reads tables from JSON. An unknown field is refused, since it may be a misspelled rule.
pub fn parse(source: [u8]) -> Tables {
  tables = json.decode_strict<Tables>(source) catch e {
    fail TablesError.malformed(e.public_message())
  }

  tables.check()
  tables
}

// Fails if the tables contradict themselves.
pub fn Tables.check(self) {
  claim if succeeds { @sets.all_distinct(set => set) }

  if @team.is_empty() { fail TablesError.empty_team }
  check_distinct(@team.keys())
  check_distinct(@rescuers.keys() + @retired)
  check_distinct(@sets + @retired)
  check_distinct(@practice.keys() + @retired)
  for rescuer, roles in @rescuers {
    if roles.is_empty() { fail TablesError.no_role(rescuer) }
    for role in roles {
      if not @team.has(role) { fail TablesError.unknown_role(rescuer, role) }
    }
  }
}

// "Ann" and "ann " are probably one person, who would otherwise be counted twice.
fn check_distinct(names: [Name]) {
  claim if succeeds { names.all_distinct(name => name) }

  var seen = Set<Text>()
  for name in names {
    if not seen.add(spelling_key(name)) { fail TablesError.listed_twice(name) }
  }
}

// Two spellings of one name have the same key. It ignores invisible characters, the form of a
// character, the kind and number of spaces, case, which of the four i's is used, and the style of
// punctuation.
fn spelling_key(name: Str) -> Text {
  // An invisible character could keep a letter from its accent, or split one gap into two.
  visible = without_invisibles(name)

  // Wide and other special forms turn into spaces, capitals, i's and dashes, which the later steps
  // have to see.
  plain = unicode.nfkc(visible)
  spaced = unicode.words(plain).join(" ")

  // Case goes before the i's, since `with_one_i` only knows small letters.
  lower = unicode.name_key(spaced)
  with_plain_marks(with_one_i(lower))
}

fn without_invisibles(name: Str) -> Text {
  var visible = ""
  for char in name.chars {
    if not unicode.is_default_ignorable(char) { visible.push_char(char) }
  }

  visible
}

// Turkish pairs i with İ and ı with I, so all four count as i. In small letters, İ is an i with a
// separate dot, which may come after another accent.
fn with_one_i(key: Str) -> Text {
  var plain = "", is_on_i = false
  for char in unicode.nfd(key).chars {
    if unicode.category(char) is not :nonspacing_mark | :spacing_mark {
      is_on_i = char is 'i' | 'ı'
    }

    if is_on_i and char == '\u{307}' { continue }
    plain.push_char(if char == 'ı' { 'i' } else { char })
  }

  plain
}

// Word processors restyle apostrophes, double quotes and hyphens unasked.
fn with_plain_marks(key: Str) -> Text {
  var plain = ""
  for char in key.chars {
    plain.push_char(match char {
      '\u{2018}' | '\u{2019}' | '\u{2bc}' => '\''
      '\u{201c}' | '\u{201d}' => '"'
      '\u{2010}'..='\u{2015}' | '\u{2212}' => '-'
      else => char
    })
  }

  plain
}
