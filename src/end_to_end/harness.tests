// Runs the real main, and the real glibc, on a simulated machine, and says how a run should end.
import server/scenarios { CommandResult, run_command }
import ../main

fn file_name(index: Int) -> Text { "{index + 1}.json" }

// The machine has these files, named 1.json, 2.json and so on.
pub fn with_files(files: [Text], scene: fn()) {
  scenarios.run(main.main, autostart: false, () => {
    for i, text in files { scenarios.write_file(file_name(i), text) }
    scene()
  })
}

// Runs the command with the options, and then the files in their order.
pub fn run(files: [Text], options: Str = "") -> CommandResult {
  names = List.filled_by(files.size, file_name).join(" ")
  var result = CommandResult {}
  with_files(files, () => { result = run_command("{options} {names}") })
  result
}

pub fn refusal(message: Str) -> CommandResult {
  CommandResult { exit_code: 2, stderr: "overlaps: {message}\n" }
}

// A whole report, so that a test need only give the sections that aren't empty.
pub fn plain_report(timelines: Str, breaches: [Str] = [], beaten_deals: [Str] = []) -> Text {
  sections = "PRICE TIMELINES\n\n{timelines}\n\nBREACHES OF THE FLOOR\n\n{listed(breaches)}"
  whole_report(sections, counted(breaches, "breach", "breaches"), beaten_deals)
}

pub fn top_up_report(rows: Str, breaches: [Str] = [], beaten_deals: [Str] = []) -> Text {
  sections = "LOWEST PRICE OF EACH PRODUCT\n\n{rows}\n\n"
    + "WORST BREACH OF EACH PRODUCT\n\n{listed(breaches)}"
  whole_report(
    sections,
    counted(breaches, "product", "products") + " below the floor",
    beaten_deals,
  )
}

fn whole_report(sections: Str, breach_count: Str, beaten_deals: [Str]) -> Text {
  period_count = counted(beaten_deals, "period", "periods")
  """
    Times are Beijing time (+08:00). A period stops as its "until" second begins.

    {sections}

    BEST DEALS THAT ARE BEATEN

    {listed(beaten_deals)}

    Found {breach_count}, and {period_count} in which a best deal is beaten.

    """
}

fn listed(findings: [Str]) -> Text {
  if findings.is_empty() { "None." } else { findings.join("\n\n") }
}

fn counted(findings: [Str], one: Str, many: Str) -> Text {
  if findings.size == 1 { "1 {one}" } else { "{findings.size} {many}" }
}
