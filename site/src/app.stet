import widgets/dialog
import widgets/tabs
import ./views/day_bar { DayBar }
import ./views/face_panel { FacePanel }
import ./views/phrases_panel { PhrasesPanel }
import ./views/toolbar { Toolbar }
import ./views/wall { Wall }

table Panel | title: Str {
  phrases   | "Phrases"
  face      | "Shape & names"
}

view Page() {
  var panel = Panel.phrases

  <main class="studio">
    <header class="masthead">
      <h1>"Time in " <em>"Your"</em> " Words"</h1>
      <p>"Write how your family says the time, and a clock grows to fit."</p>
    </header>
    <section class="stage" aria-label="Your clock">
      <Toolbar/>
      <Wall shows_names={@panel == :face}/>
      <DayBar/>
    </section>
    <div class="workbench">
      <tabs.Tabs
        id="panels"
        aria-label="Workbench"
        items={Panel.all}
        selected={@panel}
        on.select={@panel = value}
      >
        view label(item) { {item.title} }
      </tabs.Tabs>
      <tabs.Panel id="panels">
        match @panel {
          :phrases => <PhrasesPanel/>
          :face => <FacePanel/>
        }
      </tabs.Panel>
    </div>
    <dialog.ConfirmDialog/>
  </main>
}
