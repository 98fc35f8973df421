// The ending of an address, after its "#", which can name a mystery castle.
import ./mysteries { MysteryNumber }

const prefix = "mystery-"

pub type Link = to(MysteryNumber) | broken | unrelated

pub fn ending(number: MysteryNumber) -> Text { "{prefix}{number}" }

pub fn read(text: Str) -> Link {
  claim every number: MysteryNumber { (result == :to(number)) == (text == "mystery-{number}") }
  claim (result == :unrelated) == not text.starts_with("mystery-")

  digits = text.strip_prefix(prefix) else return :unrelated
  number = MysteryNumber.of(digits.to_int() else return :broken) else return :broken
  if text == ending(number) { :to(number) } else { :broken }
}

test read {
  "mystery-1"                    => :to(1)
  "mystery-100"                  => :to(100)
  "mystery-07"                   => :broken
  "mystery-+7"                   => :broken
  "mystery--7"                   => :broken
  "mystery-99999999999999999999" => :broken
  "mystery"                      => :unrelated
  ""                             => :unrelated
}
