import icons { Icon }
import ./panels/findings { FindingsPanel }
import ./panels/stage { Stage }

view Page() {
  <div class="app">
    <header class="top-bar">
      <h1><Icon name={icons.door_open}/>"Floor Exit Check"</h1>
    </header>
    <main class="workbench">
      <Stage/>
      <aside class="side-panel"><FindingsPanel/></aside>
    </main>
  </div>
}
