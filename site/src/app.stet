import ./views/day_bar { DayBar }
import ./views/face_panel { FacePanel }
import ./views/toolbar { Toolbar }
import ./views/wall { Wall }

view Page() {
  <main class="studio">
    <header class="masthead">
      <h1>"Time in " <em>"Your"</em> " Words"</h1>
      <p>"Write how your family says the time, and a clock grows to fit."</p>
    </header>
    <section class="stage" aria-label="Your clock">
      <Toolbar/>
      <Wall shows_names={true}/>
      <DayBar/>
    </section>
    <div class="workbench"><FacePanel/></div>
  </main>
}
