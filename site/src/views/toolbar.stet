import icons { Icon }
import widgets/tooltips
import ../state/arranging
import ../state/screen
import ../state/studio

pub view Toolbar() {
  <div class="row toolbar">
    <button
      class="ghost icon"
      aria-label="Undo"
      data-tip="Undo"
      disabled={not studio.can_undo}
      on.click={studio.undo_change()}
    >
      <Icon name={icons.undo_2}/>
    </button>
    <button
      class="ghost icon"
      aria-label="Redo"
      data-tip="Redo"
      disabled={not studio.can_redo}
      on.click={studio.redo_change()}
    >
      <Icon name={icons.redo_2}/>
    </button>
    <button
      class="ghost"
      data-tip="Lay out the same words another way"
      disabled={studio.is_kept}
      on.click={arranging.regrow()}
    >
      <Icon name={icons.sprout}/>"Regrow"
    </button>
    <button class="ghost end" aria-label="Copy a link" on.click={screen.copy_link(studio.current)}>
      <Icon name={icons.link}/><span class="wide-only">"Copy a link"</span>
    </button>
    <button class="primary" on.click={screen.open_clock()}>
      <Icon name={icons.maximize}/>"Full screen"
    </button>
    <tooltips.Tooltips/>
  </div>
}
