// The buttons in the masthead that act on the whole study.
import icons { Icon }
import uploads
import widgets/menus

import ../documents
import ../workbench

pub view Toolbar() {
  <div class="toolbar dark">
    <button
      class="ghost icon"
      aria-label="Undo"
      data-tip="Undo"
      disabled={not workbench.can_undo}
      on.click={workbench.undo_change()}
    >
      <Icon name={icons.undo_2}/>
    </button>
    <button
      class="ghost icon"
      aria-label="Redo"
      data-tip="Redo"
      disabled={not workbench.can_redo}
      on.click={workbench.redo_change()}
    >
      <Icon name={icons.redo_2}/>
    </button>
    <uploads.FileButton
      class="ghost"
      aria-label="Open CSV"
      accept=".csv,.tsv,.txt"
      multiple={false}
      on.files={for file in value { documents.open(file) }}
    >
      <Icon name={icons.folder_open}/><span class="roomy">"Open CSV"</span>
    </uploads.FileButton>
    <button class="ghost" aria-label="Download CSV" on.click={documents.download()}>
      <Icon name={icons.download}/><span class="roomy">"Download CSV"</span>
    </button>
    <menus.Menu class="ghost icon" aria-label="More">
      view label() { <Icon name={icons.ellipsis}/> }
      <menus.MenuItem on.click={documents.start_blank()}>"Start a blank matrix"</menus.MenuItem>
      <menus.MenuItem on.click={documents.load_sample()}>"Load the sample"</menus.MenuItem>
    </menus.Menu>
  </div>
}
