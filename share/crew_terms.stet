// What the crew list says about a person. A form shows the message that follows each `where`.
import time
import ./utc

pub table Position | label: Str {
  captain          | "Captain"
  first_officer    | "First officer"
  purser           | "Purser"
  flight_attendant | "Flight attendant"
}

pub table Availability | label: Str {
  volunteering         | "Volunteering"
  not_volunteering     | "Not volunteering"
  on_leave             | "On leave"
  left                 | "Left the airline"
}

pub type CrewName = Text
  where not it.is_blank() and it.char_count() <= 100, "Enter a name of up to 100 characters."

pub type EmployeeNumber = Int where 1 <= it <= 999_999_999, "Enter a number of up to nine digits."

pub type Phone = Text where is_phone(it), "Enter a phone number, such as +44 7700 900123."

pub fn is_phone(text: Str) -> Bool {
  text.size <= 30
    and text.bytes.count(byte => byte.is_digit()) >= 3
    and text.bytes.all(byte => byte is '0'..='9' | '+' | '-' | '(' | ')' | '.' | ' ')
}

// With no `valid_through`, it doesn't expire.
pub data Qualification { key aircraft: Text, valid_through: time.Date? = none }

pub fn Qualification.label(self) -> Text {
  if @valid_through is some(day) { "{@aircraft} to {utc.date(day)}" } else { @aircraft }
}

// All that decides someone's place on a call list.
pub data Record {
  name: CrewName,
  number: EmployeeNumber,
  position: Position,
  hired: time.Date,
  availability: Availability = :volunteering,
  qualifications: List<Qualification> = [],
}

pub fn Record.qualification(self, aircraft: Str) -> Qualification? {
  @qualifications.first_where(held => held.aircraft == aircraft)
}

// The order in which the qualifications were ticked means nothing.
pub fn Record.is_same_as(self, other: Record) -> Bool {
  self == Record { ..other, qualifications: @qualifications }
    and @qualifications.size == other.qualifications.size
    and @qualifications.all(held => other.qualifications.has(held))
    and other.qualifications.all(held => @qualifications.has(held))
}

// The most senior person has the lowest key.
pub fn Record.seniority(self) -> (Int, Int) { (@hired.day_number(), @number) }
