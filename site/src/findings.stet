// How the page words what a part's statements show.
import locale
import ../../share/content { Standing }
import ../../share/countries
import ../../src/reports { Finding, ReportedPart, Status }

// Until there's a target there's no region, so a statement in force is neither local nor outside.
pub table label(status: Status, has_target: Bool) -> Str {
  :missing       | _     => "Missing"
  :expired       | _     => "Expired by shipping"
  :not_yet_valid | _     => "Starts after shipping"
  _              | false => "On file"
  :outside       | true  => "Outside the region"
  :local         | true  => "Local"
}

table tone(standing: Standing) -> Literal {
  :local   => "success"
  :outside => "undecided"
  :owed    => "warning"
}

pub fn detail(finding: Finding) -> Text {
  declared = finding.declared else return ""
  country = countries.name_of(declared.country)
  if finding.status is :not_yet_valid {
    "{country}, from {locale.date(declared.valid_from)}"
  } else {
    "{country}, until {locale.date(declared.expires)}"
  }
}

pub view FindingNote(reported: ReportedPart, has_target: Bool = true) {
  finding = reported.finding

  <div class="two-lines">
    <span class="status {tone(finding.status.standing)}">{label(finding.status, has_target)}</span>
    if finding.declared is not none { <small>{detail(finding)}</small> }
    if finding.status.standing is :owed and reported.asked_at is some(at) {
      <small>"Supplier asked {locale.moment_date(at)}"</small>
    }
  </div>
}
