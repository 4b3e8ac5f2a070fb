// Recording many results at once, from a sheet.
import drafts
import editing { Draft }
import icons { Icon }
import uploads
import ../../share/sheet_format { max_sheet_bytes, too_large }
import ../../src/imports { Imported, Preview }
import ./import_tables { MistakeList, PreviewRows, SavedRows }
import ./layout { Shell }
import ./sheet_guide { SheetGuide }

view ImportScreen() at "/import" in Shell {
  var imported: List<Imported>? = none

  <title>"Import a sheet"</title>
  <hgroup>
    <h1>"Import a sheet"</h1>
    <p>"Record up to 1,000 results or replacements at once, from a CSV file of up to 1 MB."</p>
  </hgroup>
  if @imported is some(rows) {
    <SavedRows imported={rows}/>
    <div class="row">
      <a class="button primary" href="/">"Go to your reruns"</a>
      <button on.click={@imported = none}>"Import another sheet"</button>
    </div>
  } else {
    <SheetForm on.import={@imported = value}/>
    <SheetGuide/>
  }
}

view SheetForm(on.import: List<Imported>) {
  var draft = Draft<Text>.blank()
  var problem = ""
  var previewed: (Text, Preview)? = none
  live sheet = @draft.value() else ""

  // She can only confirm the very text that she previewed, but mistakes stay while she mends them.
  live preview = match @previewed {
    some((text, found)) if text == @sheet or found is :refused(_) => some(found)
    else => none
  }

  action open_file(file: File) {
    restart if running

    (@problem, @previewed) = ("", none)
    if Files.size(file) > max_sheet_bytes {
      @problem = too_large
    } else if await Files.read_text(file) is some(text) {
      @draft.set(text)
    } else {
      @problem = "That file isn't UTF-8 text. Save it from your spreadsheet as “CSV UTF-8”."
    }
  }

  // This isn't a live query, which would trace the sheet again at everyone's every save.
  fn look_over() {
    text = @sheet
    (@problem, @previewed) = ("", none)
    if text.size > max_sheet_bytes {
      @problem = too_large
    } else {
      @previewed = (text, await Server.imports.preview(text))
    }
  }

  <form
    class="sheet-form"
    edits={edit @draft}
    key={1}
    on.submit={
      rows = await Server.imports.confirm(form) catch refusal {
        if refusal.kind is :invalid { await look_over() }
        fail refusal
      }

      await on.import(rows)
    }
  >
    <drafts.Autosave name="sheet"/>
    <label>
      "Your sheet"
      <textarea
        placeholder="Paste its text here, or choose a file"
        spellcheck="false"
        wrap="off"
        value={edit @draft}
        on.input={@problem = ""}
      ></textarea>
    </label>
    <div class="row">
      <uploads.FileButton
        accept=".csv,text/csv"
        multiple={false}
        on.files={for file in value { open_file(file) }}
      >
        <Icon name={icons.file_up}/>"Choose a file"
      </uploads.FileButton>
      <button
        type="button"
        class.primary={@preview is not some(:accepted(_, _))}
        on.click={await look_over()}
      >
        "Preview"
      </button>
    </div>
    if not @problem.is_empty() { <p class="alert danger" role="alert">{@problem}</p> }
    match @preview {
      none => {}
      some(:refused(mistakes)) => <MistakeList mistakes={mistakes}/>
      some(:accepted(rows, defects)) => {
        <PreviewRows rows={rows} defects={defects}/>
        <footer><button class="primary">"Confirm import"</button></footer>
      }
    }
  </form>
}
