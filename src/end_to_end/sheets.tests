// Sheets that several tests give to the command.

// These two are README.md's examples.
pub const chairs: Str = embed "../../examples/chairs.csv"
pub const slow_assembly: Str = embed "../../examples/slow_assembly.csv"

// The chairs line without its Assembly, which is quicker to solve.
pub const three_benches =
  "station,stop,restart\nCutting,2%,25%\nSanding,5%,20%\nFinishing,3%,30%\n"

// Only the sander ever stops.
pub const lone_sander = "station,stop,restart\nCắt,0,1\nChà nhám,10%,1/4\nSơn,0,1\n"
