// The pages that Print has sent. They're only seen on paper, where they take the page's place.
// Stet won't show an SVG file as a picture, so each is drawn here from the same PagePicture.
import ../geometry { Area }
import ../margin { Mark }
import ../page_picture { PagePicture }
import ../paper { Layout, in_mm }
import ../path_data { decimal }
import ../save_and_print
import ../studio

pub view Printout(layout: Layout) {
  <div class="printout" data-paper={layout.paper.name}>
    for page in 1..=layout.grid.page_count() { <PrintedPage layout={layout} page={page}/> }
  </div>
}

view PrintedPage(layout: Layout, page: Int) {
  if not layout.grid.has_page(page) { return }

  (width, height) = (in_mm(layout.paper.width), in_mm(layout.paper.height))
  picture = PagePicture.of(save_and_print.kind, layout, page, studio.current)

  <svg
    id="page-{page}"
    width="{width}mm"
    height="{height}mm"
    viewBox="0 0 {width} {height}"
    fill="none"
    stroke-linecap="round"
    stroke-linejoin="round"
  >
    <clipPath id="part-{page}"><Rect area={picture.clip}/></clipPath>
    <g clip-path="url(#part-{page})">
      if picture.background is some(color) { <rect width="100%" height="100%" fill={color}/> }
      <g transform={picture.placing}>
        for i, pass in picture.passes key i {
          <path stroke={pass.pen.color} stroke-width={pass.pen.width()} d={pass.path}/>
        }
      </g>
    </g>
    <g
      class="marks"
      fill="black"
      font-family={margin.font}
      font-size={margin.font_size}
      text-anchor="middle"
    >
      for i, mark in picture.marks key i {
        <PrintedMark mark={mark}/>
      }
    </g>
  </svg>
}

view Rect(area: Area) {
  <rect
    x={decimal(area.left)}
    y={decimal(area.top)}
    width={decimal(area.width())}
    height={decimal(area.height())}
  />
}

view PrintedMark(mark: Mark) {
  match mark.figure() {
    :bar => <Rect area={mark.area}/>
    :arrow => <polygon transform={mark.placing()} points={margin.arrow_points}/>
    :words(words, weight) => <text
      transform={mark.placing()}
      y={margin.baseline}
      font-weight={weight}
    >
      {words}
    </text>
  }
}
