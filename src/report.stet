// Writes the findings for the planner.
import printf
import unicode { Align }
import ./bottleneck { Bottleneck }
import ./fraction { Fraction }
import ./improvement { Advice, Trial }
import ./line { Activity, Station }
import ./performance { Performance }
import ./placement { Survey }

const output_places = 6

pub data Findings {
  stations: List<Station>,
  room: Size,
  survey: Survey,
  repairs: Advice,
  speeds: SpeedFindings? = none,  // only if the planner gave speeds
}

pub data SpeedFindings { quicker_work: Advice, bottleneck: Bottleneck }

pub fn Findings.rounded(self) -> Text {
  var sections: List<Text> = [@recommendation(), @station_shares(), @trials(@repairs)]
  if @speeds is some(found) { sections.push(@trials(found.quicker_work)) }
  sections.append([@placements(), @smaller_rooms()])
  sections.join("\n")
}

fn Findings.recommendation(self) -> Text {
  best = @survey.recommended
  var text = "Best placement: {@name(0)}"
  for area, count in best.spaces { text.add(" [{count}] {@name(area + 1)}") }
  text.add("\nOutput: {best.output().decimal(output_places)} carts a period\n")

  unused = @room - best.spaces.sum()
  if unused > 0 {
    text.add("Left unused: {spaces_in_words(unused)}, which would add no output\n")
  }

  if @survey.today is some(today) { text.add(@move_from(today)) }
  text.add(@best_improvement(@repairs))
  if @speeds is some(SpeedFindings { quicker_work, bottleneck: lowest }) {
    text.add(@best_improvement(quicker_work))
    output = lowest.output.decimal(output_places)
    text.add("Bottleneck: {@name(lowest.station)}, {output} carts a period on its own\n")
  }

  text
}

fn Findings.move_from(self, today: Performance) -> Text {
  gain = if @survey.keeps_today() {
    "none, so keep today's placement"
  } else if today.output().compare(@survey.recommended.output()) == 0 {
    "none"
  } else {
    "{change(today.output(), @survey.recommended.output())} carts a period"
  }

  output = today.output().decimal(output_places)
  var text = "Today's placement: {label(today)}, {output} carts a period\n"
  text.add("Gain from moving: {gain}\n")

  if not placement.fits_room(today.spaces, @room) {
    // 1,200 would read as a decimal beside the room's plain digits.
    spaces = spaces_in_words(today.spaces.sum(), marks_thousands: false)
    text.add("Today's placement can't be kept: it has {spaces}, and the room holds {@room}\n")
  }

  text
}

fn Findings.best_improvement(self, advice: Advice) -> Text {
  best = if advice.best_station is some(at) {
    "{@name(at)}, {@gain(advice.trials[at])} carts a period"
  } else {
    "none adds output"
  }

  "Best {advice.kind.name} improvement: {best}\n"
}

fn Findings.station_shares(self) -> Text {
  best = @survey.recommended
  rows = List.filled_by(@stations.size, at => {
    [@name(at)] + Activity.all.map(activity => best.share(at, activity).percent())
  })

  section(
    "Each station's time, with the best placement",
    ["Station", "Working", "Broken", "Blocked", "Starved"],
    rows,
  )
}

fn Findings.trials(self, advice: Advice) -> Text {
  var rows = List<List<Text>>()
  for at, trial in advice.trials {
    output = trial.output.decimal(output_places)
    rows.push([@name(at), trial.rate.percent(), trial.improved.percent(), output, @gain(trial)])
  }

  (jobs, rate_heading) = match advice.kind {
    :repair => ("repairs", "Restart")
    :speed => ("carts", "Speed")
  }

  section(
    "If one station's {jobs} took {advice.cut.percent()} less time, with the best placement",
    ["Station", rate_heading, "Improved", "Output", "Gain"],
    rows,
  )
}

fn Findings.placements(self) -> Text {
  placement_table("Every placement of {spaces_in_words(@room)}, best first", @ranked())
}

fn Findings.ranked(self) -> List<Performance> {
  claim is_permutation(result, @survey.whole_room)

  var ranked = @survey.whole_room
  ranked.sort_with((a, b) => a.output().compare(b.output()) > 0)
  ranked
}

fn Findings.smaller_rooms(self) -> Text {
  placement_table(
    "The best placement of each number of spaces, from none to {@room}",
    @survey.best_by_total,
  )
}

fn placement_table(title: Str, options: [Performance]) -> Text {
  var rows = List<List<Text>>()
  for option in options {
    rows.push([
      label(option),
      option.output().decimal(output_places),
      option.average_share(:blocked).percent(),
      option.average_share(:starved).percent(),
    ])
  }

  section(title, ["Spaces", "Output", "Mean blocked", "Mean starved"], rows)
}

fn section(title: Str, take headings: List<Text>, rows: [List<Text>]) -> Text {
  alignments =
    List.filled_by(headings.size, column => if column == 0 { Align.left } else { Align.right })
  "{title}\n{unicode.format_table([headings] + rows, alignments)}"
}

// A fraction can run to thousands of digits, so each gets a line of its own.
pub fn Findings.exact(self) -> Text {
  best = @survey.recommended
  var text = "Exact fractions\nOutput = {best.output().exact()}\n"
  if @survey.today is some(today) { text.add("Today's output = {today.output().exact()}\n") }
  if @speeds is some(found) {
    text.add("Bottleneck output = {found.bottleneck.output.exact()}\n")
  }

  for at, trial in @repairs.trials {
    for activity in Activity.all {
      text.add("{@name(at)} {activity.name} = {best.share(at, activity).exact()}\n")
    }

    text.add("Output with {@name(at)} improved = {trial.output.exact()}\n")
    if @speeds is some(found) {
      text.add("Output with {@name(at)} faster = {found.quicker_work.trials[at].output.exact()}\n")
    }
  }

  for option in @ranked() + @survey.best_by_total[..@room] {
    text.add("{label(option)} output = {option.output().exact()}\n")
    text.add("{label(option)} mean blocked = {option.average_share(:blocked).exact()}\n")
    text.add("{label(option)} mean starved = {option.average_share(:starved).exact()}\n")
  }

  text
}

fn Findings.name(self, station: Size) -> Text {
  printf.replace_control_chars(@stations[station].name)
}

fn Findings.gain(self, trial: Trial) -> Text { change(@survey.recommended.output(), trial.output) }

fn change(before: Fraction, after: Fraction) -> Text {
  if after.minus(before) is some(gain) { return "+{gain.decimal(output_places)}" }
  loss = before.minus(after) else panic("one of two numbers is at least the other")
  "-{loss.decimal(output_places)}"
}

fn label(option: Performance) -> Text { option.spaces.map(count => "{count}").join("+") }

fn spaces_in_words(count: Int, marks_thousands: Bool = true) -> Text {
  digits = if marks_thousands { count.with_commas() } else { "{count}" }
  if count == 1 { "1 space" } else { "{digits} spaces" }
}
