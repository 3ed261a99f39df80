// Naming the plan, starting another, and keeping one in a file.
import browser
import icons { Icon }
import json
import unicode
import uploads
import widgets/menus { Menu, MenuItem }
import widgets/toasts
import ./opening { OpeningQuestion }
import ./rules/example
import ./rules/plan { Plan }
import ./state/document

pub view PlanTitle() {
  fn retitle(typed: Str) {
    title = unicode.trim(typed)
    if not title.is_empty() { document.commit(Plan { ..document.saved, title }) }
  }

  <input
    class="title"
    aria-label="Plan title"
    value={document.saved.title}
    on.change={retitle(value)}
  />
}

pub view PlanMenu() {
  <Menu class="ghost" aria-label="New">
    view label() {
      <Icon name={icons.file_plus}/><span class="wide-only">"New"</span>
    }
    <MenuItem
      on.click={opening.open(
        Plan { ..example.blank_site(), rules: document.saved.rules },
        :existing,
      )}
    >
      "Blank site, same rules"
    </MenuItem>
    <MenuItem on.click={opening.open(example.business_park(), :proposal)}>"The example"</MenuItem>
    for i, earlier in document.replaced key i {
      <MenuItem on.click={opening.open(earlier, :proposal)}>
        "Back to “{earlier.title}”, {earlier.shapes.size.with_noun("shape", "shapes")}"
      </MenuItem>
    }
  </Menu>
  <uploads.FileButton
    class="ghost"
    aria-label="Open"
    accept=".json,application/json"
    multiple={false}
    on.files={for file in value { open_file(file) }}
  >
    <Icon name={icons.folder_open}/><span class="wide-only">"Open"</span>
  </uploads.FileButton>
  <button class="ghost" aria-label="Download" on.click={download()}>
    <Icon name={icons.download}/><span class="wide-only">"Download"</span>
  </button>
  <OpeningQuestion/>
}

action open_file(file: File) {
  queue if running

  text = await Files.read_text(file) else ""
  if json.try_decode<Plan>(text) is some(opened) {
    opening.open(opened, :proposal)
  } else {
    toasts.show(
      "“{Files.name(file)}” isn't a plan from this page, so nothing was changed.",
      kind: :error,
    )
  }
}

fn download() {
  Files.download(File([json.encode(document.saved)], "{document.saved.title}.json"))
}
