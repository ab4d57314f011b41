// The screen on which a clock is designed.
import widgets/tabs
import ../rules/face { Face }
import ../rules/manners
import ../state/cutting
import ../state/dial
import ../state/studio
import ./clock_face { ClockFace, Marks }
import ./day_bar { DayBar }
import ./face_panel { FacePanel }
import ./fit_panel { FitPanel }
import ./phrases_panel { PhrasesPanel }
import ./stencil_panel { Keeping, StencilPanel, StencilPreview }
import ./toolbar { Toolbar }
import ./wall { Wall }

table Panel | title: Str      | marks: Marks {
  phrases   | "Phrases"       | :bare
  face      | "Shape & names" | :names
  fit       | "How it fits"   | :words
  stencil   | "Stencil"       | :bare
}

// This outlasts the view, which goes while the clock has the screen.
var panel = Panel.phrases

pub view Workshop() {
  <main class="studio">
    <header class="masthead">
      <h1>"Time in " <em>"Your"</em> " Words"</h1>
      <p>"Write how your family says the time, and a clock grows to fit."</p>
    </header>
    <section class="stage" aria-label="Your clock">
      <Toolbar/>
      if studio.growth is :grown(grown) { <RudeWord face={grown.face}/> }
      <Wall>
        view picture(grown) {
          if @panel == :stencil {
            <StencilPreview grown={grown} options={cutting.options}/>
          } else {
            <ClockFace
              grown={grown}
              minute={dial.shown}
              finish={studio.finish}
              marks={@panel.marks}
            />
          }
        }
      </Wall>
      if @panel != :stencil { <DayBar/> }
    </section>
    <div class="workbench">
      <tabs.Tabs
        id="panels"
        aria-label="Workbench"
        items={Panel.all}
        selected={@panel}
        on.select={@panel = value}
      >
        view label(item) { {item.title} }
      </tabs.Tabs>
      <tabs.Panel id="panels">
        if studio.is_kept {
          <p id="kept" class="alert" role="status">
            "This face is kept, so its letters stay where they are. You can still change what it says."
          </p>
        }
        match @panel {
          :phrases => <PhrasesPanel/>
          :face => <FacePanel/>
          :fit => if studio.growth is :grown(grown) { <FitPanel face={grown.face}/> }
          :stencil => {
            <Keeping/>
            if studio.growth is :grown(grown) {
              <StencilPanel grown={grown} options={cutting.options}/>
            }
          }
        }
      </tabs.Panel>
    </div>
  </main>
}

// This is beside the face, and not in the workbench, where it could scroll out of sight.
view RudeWord(face: Face) {
  live found = manners.rude_word(face)

  if @found is some(word) {
    <p id="rude" class="alert warning" role="status">
      "This face spells {word.join("")} by accident."
    </p>
  }
}
