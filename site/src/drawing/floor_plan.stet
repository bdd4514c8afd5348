import ../rules/inspection { Inspection }
import ./attention
import ./layers
import ./paths

// One run of the check. `children` are drawn over the floor, and under the labels and marks.
pub view FloorPlan(
  report: Inspection,
  blocked: Size?,
  is_summary: Bool = false,
  children: view(),
  ...svg,
) {
  <svg class="drawing" viewBox="0 0 {paths.width} {paths.height}" ...>
    <layers.Paper/>
    <layers.Structure painted={report.site.floor}/>
    <attention.Shading report={report} blocked={blocked}/>
    <layers.Routes site={report.site} run={report.run(blocked)}/>
    <layers.Exits site={report.site} blocked={blocked}/>
    children()
    <layers.Labels site={report.site}/>
    <attention.Marks report={report} blocked={blocked} is_summary={is_summary}/>
    <layers.ScaleBar scale={report.site.scale}/>
  </svg>
}
