// A card of the lots that are planned for one job, with buttons to add and drop them.
import icons { Icon }
import ../rules/catalog { LotId, full_name_of }
import ./lot_label { LotButton }
import ./lot_picker { LotPicker }

// `add_label` names both the button and the list that it opens. `offered` is a function, so that
// the list is worked out only while it's open.
pub view Tray(
  add_label: Str,
  has_room: Bool = true,
  offered: fn() -> List<LotId>,
  obstacle: fn(LotId) -> Text?,
  on.add: LotId,
  children: view(),
  ...ul,
) {
  var is_choosing = false

  <ul class="tray" tabindex="-1" ...>
    children()
    if has_room {
      <li>
        <button class="ghost" on.click={@is_choosing = true}>
          <Icon name={icons.plus}/>{add_label}
        </button>
      </li>
    }
  </ul>
  if @is_choosing {
    <LotPicker
      title={add_label}
      lots={offered()}
      obstacle={obstacle}
      on.pick={
        @is_choosing = false
        on.add(value)
      }
      on.close={@is_choosing = false}
    />
  }
}

// `verb` is what's planned for the lot, as in "Don't test Red Fife wheat".
pub view TrayRow(id: LotId, verb: Str, on.drop, children: view(), ...li) {
  <li ...>
    <LotButton id={id}>children()</LotButton>
    <button
      class="ghost icon small"
      aria-label="Don't {verb} {full_name_of(id)}"
      on.click={on.drop()}
    >
      <Icon name={icons.x}/>
    </button>
  </li>
}
