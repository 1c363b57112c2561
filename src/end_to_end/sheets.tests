// Sheets that several tests give to the command.

// These two are README.md's examples.
pub const chairs: Str = embed "../../examples/chairs.csv"
pub const slow_assembly: Str = embed "../../examples/slow_assembly.csv"

// The chairs line without its Assembly, which is quicker to solve.
pub const three_benches = "station,stop,restart\nCutting,2%,25%\nSanding,5%,20%\nFinishing,3%,30%\n"

// Only the sander ever stops.
pub const lone_sander = "station,stop,restart\nCắt,0,1\nChà nhám,10%,1/4\nSơn,0,1\n"

type Notation = decimal | percent | ratio | exponent | exponent_percent
type Thousandths = Int where 1 <= it <= 1000

// A chance that's drawn together with the way that it's written.
pub data SavedChance { thousandths: Thousandths, notation: Notation, has_comma: Bool }

pub fn SavedChance.plain(self) -> Text { "{@thousandths}/1000" }

pub fn SavedChance.cell(self) -> Text {
  count = @thousandths
  written = match @notation {
    :decimal => "{count / 1000}.{(count % 1000).zero_pad(3)}"
    :percent => "{count / 10}.{count % 10}%"
    :ratio => @plain()
    :exponent => "{count / 100}.{(count % 100).zero_pad(2)}E-01"
    :exponent_percent => "0.{count.zero_pad(4)}e+3%"
  }

  if @has_comma { written.replace(".", ",") } else { written }
}

pub data SavedRow { stop: SavedChance, restart: SavedChance, speed: SavedChance }
