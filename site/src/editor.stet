// The editor, which takes the game's place while a term is being drawn.
import icons { Icon }
import ./best_play { BestPlay }
import ./blackboard { window_shape }
import ./board { Board }
import ./desk_frame { DeskFrame, Spacer }
import ./draft { Draft, max_rounds, max_steps, max_supply }
import ./edit_targets { EditTargets }
import ./editing
import ./edits { Edit, Tool }
import ./layout { Layout }
import ./scene
import ./wording

pub view Editor(on.saved: Text) {
  var tool = Tool.stops
  live shape = window_shape()
  live calendar = editing.current.calendar
  live grid = Layout { days: @calendar.days, is_tall: @shape.is_narrow }

  <main class="editor">
    <Settings current={editing.current}/>
    <div class="front">
      <section class="blackboard">
        <Board shown={scene.forecast(@calendar, editing.current.steps)} grid={@grid}>
          <EditTargets calendar={@calendar} tool={@tool} grid={@grid}/>
        </Board>
      </section>
      <EditorDesk tool={edit @tool} on.save={if editing.save() is some(id) { on.saved(id) }}/>
    </div>
  </main>
}

view Settings(current: Draft) {
  <section class="settings" aria-label="The term">
    <h2 tabindex="-1" autofocus>"Draw a term"</h2>
    <label class="title">
      "Title"
      <input
        value={current.title}
        on.input={editing.set(Draft { ..editing.current, title: value })}
      />
    </label>
    <Figure
      label="Rounds"
      chosen={current.rounds}
      most={max_rounds}
      on.choose={editing.set(Draft { ..editing.current, rounds: value })}
    />
    <Figure
      label="Dates to add"
      chosen={current.dates}
      most={max_supply}
      on.choose={editing.set(Draft { ..editing.current, dates: value })}
    />
    <Figure
      label="Steps"
      chosen={current.steps}
      least={1}
      most={max_steps}
      on.choose={editing.set(Draft { ..editing.current, steps: value })}
    />
    <Figure
      label="Steps for sale"
      chosen={current.steps_for_sale}
      most={max_supply}
      on.choose={editing.set(Draft { ..editing.current, steps_for_sale: value })}
    />
    <DayButton change={:remove_day}/>
    <DayButton change={:add_day}/>
  </section>
}

view Figure(label: Str, chosen: u8, least: u8 = 0, most: u8, on.choose: u8) {
  <label>
    {label}
    <select value={chosen} on.change={on.choose(value)}>
      for number in least..=most { <option value="{number}">"{number}"</option> }
    </select>
  </label>
}

view DayButton(change: Edit) {
  <button
    disabled={not edits.can_make(editing.current.calendar, change)}
    on.click={editing.make(change)}
  >
    {wording.edit_command(change)}
  </button>
}

view EditorDesk(edit tool: Tool, on.save) {
  <DeskFrame alert={WhyUnsaved}>
    view caption() {
      <BestPlay current={editing.current}/>
      <p>{@tool.advice}</p>
    }

    // This holds room for the longest caption, so that an answer's arrival moves no button.
    view spacers() {
      <Spacer>
        <h2>{wording.best_play(max_steps)}</h2>
        <p>{Tool.routes.advice}</p>
      </Spacer>
    }
    view buttons() {
      <div class="segmented" role="group" aria-label="What to change">
        for choice in Tool.all {
          <button aria-pressed={choice == @tool} on.click={@tool = choice}>{choice.label}</button>
        }
      </div>
      <div class="row">
        <button class="ghost" disabled={not editing.can_undo} on.click={editing.undo_change()}>
          <Icon name={icons.undo_2}/>"Undo"
        </button>
        <button on.click={editing.leave()}>"Close"</button>
        <button class="primary" on.click={on.save()}>"Save"</button>
      </div>
    }
  </DeskFrame>
}

view WhyUnsaved() {
  live needs = editing.current.needs()

  if editing.setback == :browser_refused {
    <p class="setback danger" role="alert">
      "This browser wouldn't save the term. Your drawing is still here."
    </p>
  } else if editing.setback == :unfinished and not @needs.is_empty() {
    <p class="setback danger" role="alert">{wording.why_unsaved(@needs)}</p>
  }
}
