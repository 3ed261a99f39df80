// The buttons that take shapes in and out as GeoJSON.
import browser
import icons { Icon }
import uploads
import widgets/toasts
import ./import_dialog { Chosen, ImportDialog }
import ./rules/geojson

pub view ImportButton() {
  var chosen: Chosen? = none

  action read_file(file: File) {
    restart if running

    name = Files.name(file)
    text = await Files.read_text(file) else return refuse("“{name}” couldn't be read as UTF-8 text")
    features = geojson.features_in(text) else return refuse("“{name}” isn't a GeoJSON FeatureCollection")
    @chosen = Chosen { name, features }
  }

  <uploads.FileButton
    class="ghost"
    aria-label="Import"
    accept=".geojson,.json,application/geo+json,application/json"
    multiple={false}
    on.files={for file in value { read_file(file) }}
  >
    <Icon name={icons.file_input}/><span class="wide-only">"Import"</span>
  </uploads.FileButton>
  if @chosen is some(file) { <ImportDialog file={file} on.close={@chosen = none}/> }
}

fn refuse(reason: Str) { toasts.show("{reason}, so nothing was changed.", kind: :error) }
