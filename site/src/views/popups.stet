// The dialogs that the masthead opens.
import icons { Icon }
import widgets/dialog
import widgets/shortcuts
import ../commands
import ../desk
import ../rules/catalog { lot_count }
import ../rules/game { Game, years_in_post }
import ../rules/requester { goodwill_per_plot, weak_percent, years_grown_on }
import ../rules/vault { first_year, most_deposits }
import ../session
import ./crop_art { CropArt }
import ./lot_picker { LotPicker }

const most_vaults = 99_999

type VaultNumber = Int where 1 <= it <= most_vaults, "Choose a number from 1 to 99,999."

pub view Popups() {
  match desk.popup {
    none => {}
    some(:guide) => <Guide/>
    some(:new_vault) => <NewVault/>
    some(:finder) => <Finder/>
  }
}

view Finder() {
  <LotPicker
    title="Find a variety"
    lots={session.by_urgency}
    obstacle={_ => none}
    on.pick={
      desk.close_popup()
      desk.inspect(value)
    }
    on.close={desk.close_popup()}
  />
}

view NewVault() {
  var number: VaultNumber? = 1 + Random.below(most_vaults)

  fn begin() {
    if session.start_over(@number else return) { desk.tidy() }
  }

  <dialog.Dialog class="new-vault" aria-label="A new vault" on.close={desk.close_popup()}>
    <form on.submit={begin()}>
      <h2>"A new vault"</h2>
      <label>
        "Vault number"
        <input inputmode="numeric" required value={edit @number}/>
        <small>
          "The same number always gives the same seeds and the same luck, so a friend can try to beat you. You're in vault {session.current.luck.number}."
        </small>
      </label>
      if work_done(session.current) is some(work) {
        <p class="alert warning">"You'll lose your {work} in this one."</p>
      }
      <footer>
        <button type="button" on.click={desk.close_popup()}>"Stay here"</button>
        <button class="primary">"Open the vault"</button>
      </footer>
    </form>
  </dialog.Dialog>
}

// What the curator has put into a game, unless it's still as it began.
fn work_done(played: Game) -> Text? {
  years = played.vault.year - first_year
  if years > 0 { return "{years.with_noun("year", "years")} of work" }
  if played == Game(played.luck.number) { none } else { "changes to the plan" }
}

view Guide() {
  <dialog.Dialog class="guide" aria-label="How it works" on.close={desk.close_popup()}>
    <header>
      <h2>"How it works"</h2>
      <button class="ghost icon" aria-label="Close" on.click={desk.close_popup()}>
        <Icon name={icons.x}/>
      </button>
    </header>
    <p>
      "You look after {lot_count} heirloom varieties for {years_in_post} years. Every lot is dying, each at a rate that nobody knows. Once too few of its seeds would sprout to fill half a plot, it's past the point of no recovery."
    </p>
    <ul>
      <li>
        <CropArt crop={:pea}/>
        <p>
          <b>"Test to find out. "</b>
          "A test narrows the console's estimate, and uses up the seeds. It tells you little about a lot that's still young."
        </p>
      </li>
      <li>
        <CropArt crop={:kale}/>
        <p>
          <b>"Regrow to start afresh. "</b>
          "A harvest replaces the old seed, unless the crop fails. Open-pollinated relatives, such as kale and cabbage, can't be neighbors."
        </p>
      </li>
      <li>
        <CropArt crop={:wheat}/>
        <p>
          <b>"Ship to earn plots. "</b>
          "Every {goodwill_per_plot} points of goodwill fund one more, and a fifth of it fades each year. Growers keep what you send for {years_grown_on} years, and send some back if you lose it."
        </p>
      </li>
      <li>
        <CropArt crop={:lettuce}/>
        <p>
          <b>"Weak seed goes double. "</b>
          "If {weak_percent}% or less of a lot would sprout, its shipment has twice what was asked, for no extra goodwill. A lot that hasn't that many after your other orders sends just what was asked, and so does the console where the extra would touch the reserve. Once planned, a shipment keeps its size."
        </p>
      </li>
      <li>
        <CropArt crop={:bean}/>
        <p>
          <b>"Mind the reserve. "</b>
          "Each lot keeps back enough seed to fill a plot. The console never tests, ships or deposits those. You may, and it's sometimes worth it."
        </p>
      </li>
      <li>
        <CropArt crop={:barley}/>
        <p>
          <b>"Keep a copy in the Arctic. "</b>
          "Up to {most_deposits} lots a year can each deposit a box of one reserve, in place of any old box. It ages a year in four, and no freezer failure touches it, but it can't be tested, sown or shipped. Its estimate goes by the tests and sowings of the batch that it came from. The console deposits strong lots that have plenty to spare, and the audit counts a box that can be regrown."
        </p>
      </li>
      <li>
        <CropArt crop={:carrot}/>
        <p>
          <b>"Recall it when the lot fails. "</b>
          "The box comes back at the year's end, no younger than it left, and replaces what's left of the lot. If the lot gives a harvest that year, the box stays. You can recall any number, even for lots that are given up. A lot's recall and its deposit each drop the other, and you're asked before either throws away the better seed. The console recalls a critical or lost lot with no plot, if its box would be secure or fading."
        </p>
      </li>
      <li>
        <CropArt crop={:onion}/>
        <p>
          <b>"Choose whom to save. "</b>
          "Onions and lettuce fade in a decade or two, while peas last for generations. The console just takes the most urgent first, so you can do better."
        </p>
      </li>
    </ul>
    <shortcuts.Sheet commands={commands.available}/>
  </dialog.Dialog>
}
