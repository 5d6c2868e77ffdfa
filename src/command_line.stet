// The command's options and files. The comments on `Arguments` are its --help.
import cli
import ./osm

// Adds up the length of mapped roads by region, and reports faults in the map.
// The files are POINTS ROADS REGIONS, or with --osm, MAP REGIONS.
// POINTS           lines of NUMBER LATITUDE LONGITUDE
// ROADS            lines of NUMBER POINT POINT...
// MAP              OpenStreetMap XML
// REGIONS          lines of NAME: LATITUDE LONGITUDE, LATITUDE LONGITUDE, ...
// LIST             classes with commas between them, as in primary,residential,(other)
data Arguments {
  files: List<cli.File>,
  osm: Bool,      // read MAP, and total each class of road
  only: Text?,    // with --osm, measure just the roads of these classes
  summary: Bool,  // count the faults, but don't list them
}

Arguments is cli.Cli {
  files as "FILE", only as "--only LIST", summary as "-s --summary"
}

pub type MapFiles = plain(points: cli.File, roads: cli.File) | osm(cli.File)
pub data Options { map_files: MapFiles, regions: cli.File, only: Set<Text>?, summary: Bool }

pub fn read_options() -> Options {
  given = cli.read<Arguments>("roadtotals")
  only = listed_classes(given)
  files = given.files
  count = if given.osm { 2 } else { 3 }
  if files.size != count {
    amount: Literal = if files.size < count { "few" } else { "many" }
    names: Literal = if given.osm { "MAP REGIONS" } else { "POINTS ROADS REGIONS" }
    fail cli.invalid("roadtotals", "too {amount} arguments for {names}: expected {count}")
  }

  Options {
    map_files: if given.osm { :osm(files[0]) } else { :plain(files[0], files[1]) },
    regions: files[count - 1],
    only,
    summary: given.summary,
  }
}

fn listed_classes(given: Arguments) -> Set<Text>? {
  list = try given.only
  if times_given("--only") > 1 { fail cli.invalid("roadtotals", "--only was given twice") }
  if not given.osm { fail cli.invalid("roadtotals", "--only needs --osm") }
  classes = osm.parse_classes(list) else fail cli.invalid(
    "roadtotals",
    "--only needs classes with commas between them, each (other) or made of ASCII letters, digits and underscores",
  )
  classes
}

// cli can't refuse a repeat of just one option, and its help would say that a List can be repeated.
fn times_given(option: Str) -> Int {
  args = Env.args()
  end = args.find_where(arg => arg == "--") else args.size
  args[..end].count(arg => arg.cut('=').0 == option)
}
