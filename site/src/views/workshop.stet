// The screen on which a clock is designed.
import widgets/tabs
import ./day_bar { DayBar }
import ./face_panel { FacePanel }
import ./phrases_panel { PhrasesPanel }
import ./toolbar { Toolbar }
import ./wall { Wall }

table Panel | title: Str {
  phrases   | "Phrases"
  face      | "Shape & names"
}

pub view Workshop() {
  var panel = Panel.phrases

  <main class="studio">
    <header class="masthead">
      <h1>"Time in " <em>"Your"</em> " Words"</h1>
      <p>"Write how your family says the time, and a clock grows to fit."</p>
    </header>
    <section class="stage" aria-label="Your clock">
      <Toolbar/>
      <Wall shows_names={@panel == :face}/>
      <DayBar/>
    </section>
    <div class="workbench">
      <tabs.Tabs
        id="panels"
        aria-label="Workbench"
        items={Panel.all}
        selected={@panel}
        on.select={@panel = value}
      >
        view label(item) { {item.title} }
      </tabs.Tabs>
      <tabs.Panel id="panels">
        match @panel {
          :phrases => <PhrasesPanel/>
          :face => <FacePanel/>
        }
      </tabs.Panel>
    </div>
  </main>
}
