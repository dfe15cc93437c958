// The field that lists a paper's counties as chips, and takes more of them.
import icons { Icon }
import text_search
import widgets/combobox { Combobox }
import widgets/toasts
import ../rules/county_names { has_separator }
import ../state/store
import ../state/territory { Draft }

pub view CountyField(draft: Draft) {
  var text = ""

  // A county that's back in the field to be corrected. It's served until the correction is entered.
  var corrected: Text? = none

  live chips = draft.counties.filter(name => name != @corrected)
  live shown = Set.of(@chips)
  live matches =
    store.county_names.filter(name => not @shown.has(name) and text_search.contains(name, @text))

  fn clear() { (@text, @corrected) = ("", none) }

  // Another tab may rename or drop the county, and entering it would then bring the old one back.
  task end_correction {
    run while @corrected is some(name) and not draft.counties.has(name)

    clear()
  }

  fn choose(counties: List<Text>) { territory.revise(Draft { ..draft, counties }) }

  fn enter(typed: Str, is_leaving: Bool = false) {
    if @corrected == typed {
      choose(draft.counties)
    } else if @corrected is not none or not typed.is_blank() {
      territory.enter(draft, typed, @corrected)
      if territory.refusal is some(why) {
        // The field may be left by a click on Save, which closes the panel.
        if is_leaving {
          toasts.show(why, kind: :error)
        } else {
          Window.scroll_into_view("county-refusal")
        }
      }
    }

    clear()
  }

  fn pick(name: Text) {
    choose(@chips + [name])
    clear()
  }

  // The field itself would turn a list's line breaks into spaces.
  fn paste(pasted: TextEvent) {
    if not has_separator(pasted.text) { return }
    pasted.prevent_default()
    (from, to) = pasted.selection else (@text.size, @text.size)
    enter(concat([@text.bytes[..from], pasted.text, @text.bytes[to..]]).utf8_lossy())
  }

  fn correct(name: Text) {
    (@text, @corrected) = (name, name)
    Window.focus("counties")
    Window.place_caret("counties", name)
  }

  fn drop(name: Text) {
    choose(draft.counties.filter(other => other != name))
    Window.focus("counties")
  }

  // The field comes after the last chip.
  fn move_to(at: Int) {
    Window.focus_match(".county-field :is(.drop, input)", max(at, 0))
  }

  fn press(key: KeyEvent) {
    if not key.in_text_field { return }
    match key.key {
      "Enter" => enter(copy @text)
      "Escape" if @corrected is not none => clear()
      "ArrowLeft" if @text.is_empty() => move_to(@chips.size - 1)
      "Backspace" if @text.is_empty() and not key.repeat => {
        last = @chips.last() else return
        enter("")  // This drops a county whose correction has been rubbed out.
        correct(last)
      }
      else => return
    }

    key.prevent_default()
  }

  <label for="counties">"Counties it serves"</label>
  <div class="county-field" on.keydown={press(event)}>
    <ul aria-live="polite" aria-relevant="additions removals">
      for at, name in @chips key name {
        <li>
          <button type="button" class="plain" tabindex="-1" on.click={correct(name)}>{name}</button>
          <button
            type="button"
            class="plain drop"
            tabindex="-1"
            aria-label="Remove: {name}"
            on.click={drop(name)}
            on.keydown.delete={drop(name)}
            on.keydown.backspace.prevent={correct(name)}
            on.keydown.left={move_to(at - 1)}
            on.keydown.right={move_to(at + 1)}
          >
            <Icon name={icons.x}/>
          </button>
        </li>
      }
    </ul>
    <Combobox
      id="counties"
      placeholder="Type or paste…"
      text={@text}
      options={@matches}
      no_options=""
      on.input={if has_separator(value) { enter(value) } else { @text = value }}
      on.pick={pick(value)}
      on.paste={paste(event)}
      on.blur={enter(copy @text, is_leaving: true)}
    >
      view row(name) { {name} }
    </Combobox>
  </div>
  if territory.refusal is some(why) {
    <p id="county-refusal" class="problem refusal" role="alert">{why}</p>
  }
}
