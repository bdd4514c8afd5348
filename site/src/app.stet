import ./drawing/layers
import ./drawing/paths
import ./state/document

view Page() {
  site = document.report.site
  run = document.report.open

  <main>
    <h1>"Floor Exit Check"</h1>
    <svg
      class="drawing"
      viewBox="0 0 {paths.width} {paths.height}"
      role="img"
      aria-label="Floor plan"
    >
      <layers.Paper/>
      <layers.Structure painted={site.floor}/>
      <layers.Routes site={site} run={run}/>
      <layers.People site={site} run={run}/>
      <layers.Exits site={site} blocked={run.blocked}/>
      <layers.Labels site={site}/>
      <layers.ScaleBar scale={site.scale}/>
    </svg>
  </main>
}
