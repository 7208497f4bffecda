// The form. A letter and its reply have the same fields.
import widgets/tabs
import ./calendar { Calendar, Month, Weekday }
import ./clues { Sheet }
import ./entry { Entry, HeadingEntry, Mistake }
import ./place { Place }
import ./year_start { YearStart }

pub view ClueForm(edit entry: Entry, edit sheet: Sheet, ...section) {
  <section class="panel clues" aria-label="Clues" ...>
    <tabs.Tabs
      id="sheets"
      aria-label="Letters"
      items={Sheet.all}
      selected={@sheet}
      on.select={@sheet = value}
    >
      view label(tab) {
        <span class="sheet-name">
          if tab == :letter or @entry.has_reply { "The {tab.name}" } else { "Add a reply" }
        </span>
      }
    </tabs.Tabs>
    <tabs.Panel id="sheets" class="fields">
      match @sheet {
        :letter => <LetterFields entry={edit @entry}/>
        :reply => <ReplyFields entry={edit @entry}/>
      }
    </tabs.Panel>
  </section>
}

// This stands in for the dates, and names the sheet, since the mistake may be behind the other tab.
pub view Unfinished(entry: Entry) {
  in_letter = advice_on(() => Entry { ..entry, has_reply: false }.clues())
  sheet = if in_letter.is_empty() { Sheet.reply } else { Sheet.letter }

  <section id="unfinished" class="panel">
    <h2>"The {sheet.name} has an unfinished clue"</h2>
    <p class="muted">{advice_on(() => entry.clues())}</p>
  </section>
}

view LetterFields(edit entry: Entry) {
  <p class="muted">"Tick all that are possible, or none if you can't tell."</p>
  <DateFields heading={edit @entry.letter}/>
  <div class="pair">
    <label>"From year" <input inputmode="numeric" value={edit @entry.from}/></label>
    <label>"To year" <input inputmode="numeric" value={edit @entry.to}/></label>
    <small>
      "These years run from 1 January in the writer's calendar, and may differ by one from the year "
      "as written."
    </small>
    <Advice text={advice_on(() => @entry.years())}/>
  </div>
  <CustomFields heading={edit @entry.letter}/>
}

view ReplyFields(edit entry: Entry) {
  <label>
    <input type="checkbox" role="switch" checked={edit @entry.has_reply}/>
    "The letter was answered"
  </label>
  if @entry.has_reply {
    <DateFields heading={edit @entry.reply}/>
    <div class="pair">
      <label>"Shortest delay" <input inputmode="numeric" value={edit @entry.least}/></label>
      <label>"Longest delay" <input inputmode="numeric" value={edit @entry.most}/></label>
      <small>"In days from letter to reply: the post, and any wait."</small>
      <Advice text={advice_on(() => @entry.delay())}/>
    </div>
    <CustomFields heading={edit @entry.reply}/>
  } else {
    <p class="muted">
      "Even part of a reply's date, with a guess at how long the post took, can settle the matter."
    </p>
  }
}

view DateFields(edit heading: HeadingEntry) {
  <Choices legend="Weekday" class="weekdays" options={Weekday.all} ticked={edit @heading.weekdays}>
    view label(weekday) { {weekday.short_label} }
  </Choices>
  <Choices legend="Month" class="months" options={Month.all} ticked={edit @heading.months}>
    view label(month) { {month.short_label} }
  </Choices>
  <div class="pair">
    <label>"Day" <FiguresField name="day" typed={edit @heading.day}/></label>
    <label>"Year as written" <FiguresField name="year" typed={edit @heading.year}/></label>
    <small>
      "Type ? for a smudged figure, or [17] for a 1 or a 7. A day may have its ending, as in 9th or 2?d."
    </small>
    <Advice text={advice_on(() => @heading.day_clue())}/>
    <Advice text={advice_on(() => @heading.year_figures())}/>
  </div>
}

view FiguresField(edit typed: Text, ...input) {
  <input placeholder="illegible" autocomplete="off" value={edit @typed} .../>
}

view CustomFields(edit heading: HeadingEntry) {
  <Choices legend="Written in" class="fitted" options={Place.all} ticked={edit @heading.places}>
    view label(place) { {place.label} }
  </Choices>
  <Choices legend="The writer's calendar" options={Calendar.all} ticked={edit @heading.calendars}>
    view label(calendar) {
      {calendar.label}
      <small>
        if calendar == :julian { " Old Style" } else { " New Style, from 1582" }
      </small>
    }
  </Choices>
  <Choices
    legend="The writer's year began on"
    class="fitted"
    options={YearStart.all}
    ticked={edit @heading.year_starts}
  >
    view label(start) { {start.label} <small>" {start.custom}"</small> }
  </Choices>
}

view Choices<T: Equal + Owned + Copy>(
  legend: Str,
  options: [T],
  edit ticked: List<T>,
  label: view(T),
  ...fieldset,
) {
  fn toggle(toggled: T) {
    @ticked = options.filter(option => @ticked.has(option) != (option == toggled))
  }

  <fieldset ...>
    <legend>
      {legend} if @ticked.is_empty() { <span class="muted">" · could be any"</span> }
    </legend>
    <div class="choices">
      for i, option in options key i {
        <label class="choice">
          <input type="checkbox" checked={@ticked.has(option)} on.change={toggle(option)}/>
          label(option)
        </label>
      }
    </div>
  </fieldset>
}

view Advice(text: Str) {
  if not text.is_empty() { <p class="advice danger" role="alert">{text}</p> }
}

fn advice_on<T>(read_field: fn() -> T fails Mistake) -> Text {
  _ = read_field() catch mistake { return mistake.advice }
  ""
}
