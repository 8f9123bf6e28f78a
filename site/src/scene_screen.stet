// Where the director sets out the stage and its cues.
import drafts
import editing { Draft }
import icons { Icon }
import router
import ../../share/improvise { Level }
import ../../share/prompt_book { Book }
import ../../share/scene { Columns, Cue, max_beat, max_cues, min_side, Rows, Scene }
import ../../share/square { max_columns, max_rows }
import ../../src/books
import ../../src/shows { Playbill, Script }
import ./cue_sheet { CueSheet }
import ./figures { Entrances }
import ./layout { Field }
import ./names { Name }
import ./scene_edits { Tool }
import ./show_layout { ShowLayout }
import ./stage { Stage }

view SceneScreen(id: Text) at "/shows/{id}/scene" in ShowLayout {
  live show = await Server.shows.playbill(id)
  live book = await Server.books.current(id)

  if @show.is_director {
    <SceneEditor key={id} show={@show} saved_book={@book}/>
  } else {
    <p class="empty">"Only " <Name name={@show.director}/> " can set the scene."</p>
  }
}

view SceneEditor(show: Playbill, saved_book: Book?) {
  var draft = Draft.of(Script { title: show.title, scene: show.scene })
  var tool = Tool.marks
  var picked: Size = 0

  // Every field of a scene is a select or free text, so its draft always has a value.
  live uncropped = @draft.scene.value() else show.scene
  live scene = @uncropped.cropped()
  live chosen: Size = min(@picked, @scene.cues.size - 1)
  live book: Book? = @draft.new_book.value() else saved_book
  live loses_book = @book is some(book) and book.fitted_to(@scene) is none

  fn change(make_edit: fn(edit Scene)) {
    var edited = copy @uncropped
    make_edit(edit edited)
    @draft.scene.set(edited)
  }

  fn resize(columns: Columns, rows: Rows) {
    @draft.scene.set(scene_edits.resized(@uncropped, columns, rows))
  }

  fn add_cue() {
    change(it => scene_edits.add_cue(edit it))
    @picked = @scene.cues.size - 1
  }

  fn improvise_scene(level: Level) {
    actors = if show.cast.is_empty() { show.scene.entrances.size } else { show.cast.size }
    improvised = improvise.at_random(actors, level)
    @draft.scene.set(improvised.scene)
    @draft.new_book.set(improvised.book)
    @picked = 0
  }

  <form
    class="house"
    edits={edit @draft}
    key={show.id}
    on.submit={
      await Server.shows.revise(show.id, form)
      router.push("/shows/{show.id}")
    }
  >
    <div class="stack">
      <Stage
        scene={@scene}
        cue={@scene.cues[@chosen]}
        is_pickable={true}
        on.pick={change(it => scene_edits.apply(edit it, @tool, @chosen, value))}
      >
        <Entrances entrances={@scene.entrances} cast={show.cast.map(actor => actor.name)}/>
      </Stage>
      <ToolBar tool={edit @tool}/>
      for index, cue in @scene.running_order() key index {
        if scene_edits.warning(@scene, cue) is some(warning) {
          <p class="alert warning">{warning}</p>
        }
      }
      <div class="row footnotes">
        <span class="muted">"Or improvise a scene that this cast can solve:"</span>
        for level in Level.all {
          <button type="button" class="small" on.click={improvise_scene(level)}>
            <Icon name={icons.dices}/>
            {level.label}
          </button>
        }
      </div>
    </div>
    <aside class="stack">
      <section class="card stack">
        <Field label="Title" value={edit @draft.title} required/>
        <div class="pair">
          <NumberSelect
            label="Columns"
            least={min_side}
            most={max_columns}
            value={@scene.columns}
            form-part={edit @draft.scene.columns}
            on.change={resize(value, @scene.rows)}
          />
          <NumberSelect
            label="Rows"
            least={min_side}
            most={max_rows}
            value={@scene.rows}
            form-part={edit @draft.scene.rows}
            on.change={resize(@scene.columns, value)}
          />
        </div>
      </section>
      <section class="card stack">
        <div class="row">
          <h2>"Cues"</h2>
          <button
            type="button"
            class="end small"
            disabled={@scene.cues.size >= max_cues}
            on.click={add_cue()}
          >
            <Icon name={icons.plus}/>
            "Add a cue"
          </button>
        </div>
        <CueSheet
          scene={@scene}
          shown={@scene.cues[@chosen]}
          on.pick={@picked = @scene.cues.find(value) else 0}
        />
        // allow(old-index): these fields write as they're typed in, and never after a wait.
        <CueFields
          cue={edit @draft.scene.cues[@chosen]}
          is_only_cue={@scene.cues.size == 1}
          on.remove={change(it => { _ = it.cues.remove(@chosen) })}
        />
      </section>
      <drafts.Autosave name="scene"/>
      <div class="stack saving">
        if @loses_book {
          <p class="alert warning">"The prompt book won't fit this scene."</p>
        }
        <div class="row">
          <button class="primary">"Save the scene"</button>
          <button
            type="button"
            class="ghost"
            on.click={
              form.reset()
              router.push("/shows/{show.id}")
            }
          >
            "Cancel"
          </button>
        </div>
      </div>
    </aside>
  </form>
}

view ToolBar(edit tool: Tool) {
  <div class="card panel">
    <small>{@tool.hint}</small>
    <div class="segmented" role="group" aria-label="What to place">
      for choice in Tool.all {
        <button type="button" aria-pressed={choice == @tool} on.click={@tool = choice}>
          {choice.label}
        </button>
      }
    </div>
  </div>
}

view CueFields(edit cue: Draft<Cue>, is_only_cue: Bool, on.remove) {
  <div class="cue-fields">
    <Field label="Cue name" value={edit @cue.name} maxlength="40" required/>
    <NumberSelect label="On beat" least={1} most={max_beat} value={edit @cue.beat}/>
    <button
      type="button"
      class="icon ghost"
      aria-label="Remove this cue"
      disabled={is_only_cue}
      on.click={on.remove()}
    >
      <Icon name={icons.trash}/>
    </button>
  </div>
}

view NumberSelect(label: Str, least: Int, most: Int, ...select) {
  <label>
    {label}
    <select ...>
      for number in least..=most { <option value="{number}">"{number}"</option> }
    </select>
  </label>
}
