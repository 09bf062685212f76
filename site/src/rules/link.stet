// The code in a link, which holds a whole invented puzzle. People keep links, so the layout here
// mustn't change.
import bytes
import codec
import crc
import ./calendar { Calendar, Date, Days, Leap, YearNumber }
import ./cycle { Cycle, Period }
import ./invention { Invention, Par, invent }
import ./names { Names }
import ./year { Month }

// After the months' lengths come five numbers for each leap rule, the feast's three, and the par. A
// part that isn't used is 0, and takes as much room as any other, so a code's length tells nothing.
const fixed_numbers = 14

const checksum_digits = 8

fn numbers_of(made: Invention) -> List<Int> {
  (secret, feast) = (made.puzzle().calendar, made.puzzle().feast)
  month = if feast.month is :ordinary(index) { index + 1 } else { 0 }
  secret.months.map(days => Int(days))
    + leap_numbers(secret.extra_days)
    + leap_numbers(secret.extra_month)
    + [feast.year, month, feast.day, made.par]
}

fn leap_numbers(leap: Leap?) -> List<Int> {
  rule = leap else return [0, 0, 0, 0, 0]
  [rule.days, rule.after, rule.cycle.period, rule.cycle.skip else 0, rule.cycle.keep else 0]
}

// These two take a number that's out of range for one that isn't there. `read` then refuses the
// code, since it isn't the puzzle's own.
fn from_numbers(numbers: [Int], names: Names) -> Invention? {
  count = names.months.size
  if numbers.size != count + fixed_numbers { return none }
  months = numbers[..count].filter_map(days => Days.of(days))
  rest = numbers[count..]
  secret = try calendar.from_parts(months, leap_from(rest[..5]), leap_from(rest[5..10]))
  month = if rest[11] > 0 { Month.ordinary(try Size.of(rest[11] - 1)) } else { Month.extra }
  feast = Date { year: try YearNumber.of(rest[10]), month, day: rest[12] }
  invent(names, try Par.of(rest[13]), secret, feast)
}

fn leap_from(numbers: [Int]) -> Leap? {
  (period, skip, keep) = (try Period.of(numbers[2]), Period.of(numbers[3]), Period.of(numbers[4]))
  if not (cycle.is_exception_to(skip, period) and cycle.is_exception_to(keep, skip)) { return none }
  Leap {
    cycle: Cycle { period, skip, keep },
    after: try Size.of(numbers[1]),
    days: try Days.of(numbers[0]),
  }
}

// Each byte is masked by the scrambled one before it, so a rule that isn't used leaves no pattern.
// That keeps a friend from reading a code, and wouldn't stop a cheat.
fn mask(scrambled: [u8], at: Size) -> u8 {
  (if at == 0 { u8(0) } else { scrambled[at - 1] }) *% 167 +% u8.wrap(at) *% 59 +% 101
}

spec fn hides(scrambled: [u8], plain: [u8]) -> Bool {
  scrambled.size == plain.size
    and every at in 0..plain.size { scrambled[at] ^ mask(scrambled, at) == plain[at] }
}

fn scramble(plain: [u8]) -> List<u8> {
  claim hides(result, plain)

  var scrambled = List<u8>()
  for at, byte in plain { scrambled.push(byte ^ mask(scrambled, at)) }

  scrambled
}

fn unscramble(scrambled: [u8]) -> List<u8> {
  claim hides(scrambled, result)

  List.filled_by(scrambled.size, at => scrambled[at] ^ mask(scrambled, at))
}

fn checksum(body: [u8]) -> Text {
  claim result.size == checksum_digits

  var sum = List<u8>()
  sum.put_be32(crc.crc32(0, body))
  codec.hex(sum)
}

fn pack(made: Invention) -> List<u8> {
  bytes.encode((numbers_of(made), copy made.names.months, made.names.extra))
}

fn unpack(packed: [u8]) -> Invention? {
  (numbers, months, extra) = try bytes.try_decode<(List<Int>, List<Text>, Text)>(packed)
  from_numbers(numbers, Names { months, extra })
}

// Writes some bytes as a code: scrambled, in base64, and followed by a checksum.
fn encode(packed: [u8]) -> Text {
  body = codec.base64_with(scramble(packed), codec.base64_url_safe)
  body + checksum(body)
}

fn decode(code: [u8]) -> List<u8>? {
  if code.size < checksum_digits { return none }
  body = code[..code.size - checksum_digits]
  if checksum(body).bytes != code[body.size..] { return none }
  unscramble(try codec.from_base64_exact(body, codec.base64_url_safe))
}

pub fn code_of(made: Invention) -> Text { encode(pack(made)) }

pub fn read(code: Str) -> Invention? {
  // A puzzle is only opened by its own code, to the last character.
  claim if result is some(made) { code_of(made) == code }

  made = try unpack(try decode(code))
  if code_of(made) == code { made } else { none }
}

pub proof fn a_code_opens_its_puzzle(made: Invention) {
  claim if code_of(made) returns code {
    if read(code) returns opened { opened == made }
  }

  if pack(made) returns packed {
    packing_loses_nothing(made)
    encoding_loses_nothing(packed)
  }
}

proof fn numbers_lose_nothing(made: Invention) {
  claim if numbers_of(made) returns numbers {
    if from_numbers(numbers, made.names) returns found { found == made }
  }
}

proof fn packing_loses_nothing(made: Invention) {
  claim if pack(made) returns packed {
    if unpack(packed) returns found { found == made }
  }

  numbers_lose_nothing(made)
}

proof fn encoding_loses_nothing(packed: [u8]) {
  claim if encode(packed) returns code {
    if decode(code) returns found { found is some(same) and same == packed }
  }
}

pub proof fn a_changed_code_opens_nothing(made: Invention, code: Str, changed: Str, at: Size) {
  require code_of(made) returns _ and code_of(made) == code
  require at < code.size and changed.size == code.size and changed[at] != code[at]
  require changed.bytes == code.bytes.with_item_at(at, changed[at])
  claim if read(changed) returns opened { opened is none }

  a_change_breaks_the_checksum(pack(made), code, changed, at)
}

proof fn a_change_breaks_the_checksum(packed: [u8], code: [u8], changed: [u8], at: Size) {
  require encode(packed) returns _ and encode(packed).bytes == code
  require at < code.size and changed.size == code.size and changed[at] != code[at]
  require changed == code.with_item_at(at, changed[at])
  claim if decode(changed) returns found { found is none }

  size = code.size - checksum_digits
  if at < size { crc.crc32_shows_change(0, code[..size], at, changed[at]) }
}
