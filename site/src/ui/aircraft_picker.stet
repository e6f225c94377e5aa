// Which aircraft came back: a built-in one, or one that a survey describes.
import browser
import icons { Icon }
import uploads
import ../desk
import ../fleet { built_in }
import ../inspection { Inspection }
import ../survey_file { read_survey, survey_file }
import ../wording { describe_refusal }

pub view AircraftPicker() {
  live chosen = desk.deal.airframe
  live choices = if @chosen is :surveyed(_) { built_in + [@chosen] } else { built_in }
  live position = @choices.find(@chosen) else panic("the chosen aircraft isn't listed")

  <label>
    "Returned aircraft"
    <select
      value={@position}
      on.change={
        if built_in.get(value) is some(airframe) { desk.choose_aircraft(Inspection { airframe }) }
      }
    >
      for i, airframe in @choices key i {
        <option value="{i}">
          "{airframe.serial()}, from {airframe.airline()}"
          if airframe is :surveyed(_) { " (survey)" }
        </option>
      }
    </select>
  </label>
}

// Why the last file wasn't loaded, which shows until it's dismissed or another is chosen.
var reasons = List<Text>()

action load(file: File) {
  queue if running

  @reasons = []
  text = await Files.read_text(file) else {
    @reasons = ["It couldn't be read as text. Save it as CSV, in UTF-8."]
    return
  }

  surveyed = read_survey(text) catch refusal {
    @reasons = describe_refusal(refusal)
    return
  }

  @reasons = []
  desk.apply(:aircraft(surveyed))
}

pub view SurveyButtons() {
  <div class="survey" tabindex="-1">
    <uploads.FileButton
      class="small"
      accept=".csv,text/csv"
      multiple={false}
      on.files={for file in value { load(file) }}
    >
      <Icon name={icons.upload}/>"Load survey"
    </uploads.FileButton>
    <button class="small" on.click={Files.download(File([survey_file(desk.deal)], "survey.csv"))}>
      <Icon name={icons.download}/>"Download survey"
    </button>
    if not @reasons.is_empty() {
      <div class="refusal" role="alert">
        <b>"The survey was refused, and nothing has changed."</b>
        <button class="ghost icon small" aria-label="Dismiss the refusal" on.click={@reasons = []}>
          <Icon name={icons.x}/>
        </button>
        <ul>
          for i, reason in @reasons key i { <li>{reason}</li> }
        </ul>
      </div>
    }
  </div>
}
