// The buttons that take shapes in and out as GeoJSON.
import browser
import icons { Icon }
import uploads
import widgets/toasts
import ./import_dialog { Chosen, ImportDialog }
import ./import_words
import ./rules/exporting
import ./rules/geojson
import ./state/document

pub view ImportButton() {
  var chosen: Chosen? = none

  action read_file(file: File) {
    restart if running

    name = Files.name(file)
    text = await Files.read_text(file) else return refuse("“{name}” couldn't be read as UTF-8 text")
    features =
      geojson.features_in(text) else return refuse("“{name}” isn't a GeoJSON FeatureCollection")
    @chosen = Chosen { name, features }
  }

  <uploads.FileButton
    class="ghost"
    aria-label="Import"
    accept=".geojson,.json,application/geo+json,application/json"
    multiple={false}
    on.files={for file in value { read_file(file) }}
  >
    <Icon name={icons.file_input}/><span class="wide-only">"Import"</span>
  </uploads.FileButton>
  if @chosen is some(file) { <ImportDialog file={file} on.close={@chosen = none}/> }
}

fn refuse(reason: Str) {
  toasts.show("{reason}, so nothing was changed.", kind: :error)
}

pub view ExportButton() {
  <button class="ghost" aria-label="Export" on.click={export_plan()}>
    <Icon name={icons.file_output}/><span class="wide-only">"Export"</span>
  </button>
}

fn export_plan() {
  origin = document.saved.origin else {
    toasts.show("This plan isn't tied to RD, so import something first.", kind: :warning)
    return
  }

  text = exporting.as_geojson(document.saved, origin)
  Files.download(File([text], "{document.saved.title}.geojson"))
  if exporting.refusal_of(text) is some(refusal) {
    toasts.show(
      "The plan was exported, but this page would refuse to import it. {import_words.why_refused(refusal)}",
      kind: :warning,
    )
  }
}
