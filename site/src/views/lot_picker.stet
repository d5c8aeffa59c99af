// A dialog for choosing a lot by typing part of its name.
import icons { Icon }
import text_search
import widgets/combobox
import widgets/dialog
import ../rules/catalog { LotId, full_name_of }
import ../session
import ./lot_label { LotLabel, TimeLeft }

const most_offered = 60

// `obstacle` says why a lot can't be picked, if it can't.
pub view LotPicker(
  title: Str,
  lots: [LotId],
  obstacle: fn(LotId) -> Text?,
  on.pick: LotId,
  on.close,
) {
  var typed = ""
  live found = lots.filter(id => text_search.contains(full_name_of(id), @typed.trim()))
  live offered: List<LotId> = @found[..min(@found.size, most_offered)]

  <dialog.Dialog class="picker" aria-label={title} on.close={on.close()}>
    <header>
      <h2>{title}</h2>
      <button class="ghost icon" aria-label="Close" on.click={on.close()}>
        <Icon name={icons.x}/>
      </button>
    </header>
    <combobox.Combobox
      aria-label="Variety or crop"
      placeholder="Most urgent first. Type a variety or a crop."
      autofocus
      mode={:always_open}
      text={@typed}
      options={@offered}
      disabled={@offered.filter(id => obstacle(id) is not none)}
      no_options="There's no lot here by that name."
      on.input={@typed = value}
      on.pick={on.pick(value)}
    >
      view row(id) {
        <LotLabel id={id}>
          if obstacle(id) is some(reason) {
            {reason}
          } else {
            "{session.forecasts[id].percent.likely}% would sprout · {session.vault.lots[id].seeds} seeds"
          }
        </LotLabel>
        <TimeLeft id={id}/>
      }
    </combobox.Combobox>
  </dialog.Dialog>
}
