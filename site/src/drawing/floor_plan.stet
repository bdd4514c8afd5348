import ../rules/inspection { Inspection }
import ./attention
import ./layers
import ./paths

// A summary marks the findings of every run, and a thumbnail is too small for labels.
pub type Purpose = working | summary | thumbnail

// One run of the check. `children` are drawn over the floor, and under the labels and marks.
pub view FloorPlan(
  report: Inspection,
  blocked: Size?,
  purpose: Purpose = :working,
  children: view(),
  ...svg,
) {
  <svg class="drawing" viewBox="0 0 {paths.width} {paths.height}" ...>
    <layers.Paper/>
    <layers.Structure painted={report.site.floor}/>
    <attention.Shading report={report} blocked={blocked}/>
    <layers.Routes site={report.site} run={report.run(blocked)}/>
    <layers.Exits site={report.site} blocked={blocked}/>
    children()
    if purpose != :thumbnail { <layers.Labels site={report.site}/> }
    <attention.Marks report={report} blocked={blocked} is_summary={purpose == :summary}/>
    <layers.ScaleBar scale={report.site.scale}/>
  </svg>
}
