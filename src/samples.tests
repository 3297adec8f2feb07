// Files, desks and plans for the tests to share.
import ./chance { Chance }
import ./desk { Desk, Reader }
import ./fraction { Fraction }
import ./plan { Plan }

pub const list_header = "name,hours,likes strong,likes weak\n"
pub const log_header = "manuscript,reader,verdict\n"

pub const two_listed = "{list_header}Ana,0.5,90%,30%\nBen,2,4/5,0.1\n"
pub const three_listed = "{two_listed}Cy,3,90%,20%\n"
pub const interns_listed = "{list_header}Ana,0.5,90%,30%\nBen,0.5,90%,30%\n"

// With `two_listed`, these options give the desk of `two_readers`.
pub const usual_options = "--strong 10% --lose 200 --advance 20"

pub fn number(text: Str) -> Fraction { Fraction.read(text) else panic("that's a number") }
pub fn percent(text: Str) -> Chance { Chance.read(text) else panic("that's a chance") }

// Each reader is written as in "Ana 0.5 90% 30%".
pub fn desk_of(readers: [Str], strong: Str, lose: Str, advance: Str) -> Desk {
  Desk {
    readers: readers.map(reader_of),
    strong_share: percent(strong),
    lose_hours: number(lose),
    advance_hours: number(advance),
  }
}

fn reader_of(line: Str) -> Reader {
  [name, hours, strong, weak] = line.words().list() else panic("a reader has four words")
  Reader { name, hours: number(hours), likes_strong: percent(strong), likes_weak: percent(weak) }
}

pub fn two_readers() -> Desk {
  desk_of(["Ana 0.5 90% 30%", "Ben 2 80% 10%"], "10%", "200", "20")
}

pub fn ask(reader: Size, take if_liked: Plan, take if_disliked: Plan) -> Plan {
  :ask(reader, Frozen.of(if_liked), Frozen.of(if_disliked))
}

pub fn advance() -> Plan { :decide(:advance) }
pub fn reject() -> Plan { :decide(:reject) }
