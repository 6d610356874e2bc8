// The dialog for choosing paper, and for getting the pages out.
import icons { Icon }
import widgets/dialog
import ../grid { Grid, PagesAcross, most_across }
import ../kinds { Kind, colorist_inside, pen_width }
import ../paper { Paper }
import ../paper_choice
import ../path_data
import ../save_and_print
import ../sheet { in_pixels }
import ../studio
import ./layers { WallAndInside }

pub view PaperDialog() {
  <dialog.Dialog
    class="pages-dialog"
    aria-label="Paper and pages"
    on.close={save_and_print.close_dialog()}
  >
    <div class="pages">
      <header>
        <h2>"Paper and pages"</h2>
        <button class="ghost icon" aria-label="Close" on.click={save_and_print.close_dialog()}>
          <Icon name={icons.x}/>
        </button>
      </header>
      <Preview/>
      <div class="choices">
        <Papers/>
        <Across/>
        <Sizes/>
      </div>
      <div class="saving">
        <Kinds/>
        if save_and_print.has_strips {
          <p class="gluing">
            "Trim each page’s top and left at the marks, and glue it over its neighbors’ strips."
          </p>
        }
        if save_and_print.can_print { <PrintButton/> }
        if paper_choice.layout?.grid is some(parts) {
          <PageButtons count={parts.page_count()}/>
        } else {
          <button on.click={save_and_print.save(save_and_print.kind)}>
            <Icon name={icons.download}/>
            "Save the picture"
          </button>
        }
      </div>
    </div>
  </dialog.Dialog>
}

view Preview() {
  <svg
    class="preview"
    viewBox="0 0 {sheet.width} {sheet.height}"
    role="img"
    aria-label="Your doodle, with its pages numbered row by row from the top left"
  >
    <g class="line" transform="scale({path_data.scale})"><WallAndInside/></g>
    if paper_choice.layout?.grid is some(parts) {
      <Joins parts={parts}/>
      for page in 1..=parts.page_count() { <PageNumber parts={parts} page={page}/> }
    }
  </svg>
}

view Joins(parts: Grid) {
  for join in 1..parts.across {
    (x, y) = (in_pixels(join * parts.part_width()), in_pixels(join * parts.part_height()))
    <path class="join" d="M{x} 0V{sheet.height}M0 {y}H{sheet.width}"/>
  }
}

view PageNumber(parts: Grid, page: Int) {
  if not parts.has_page(page) { return }

  part = parts.part(page)
  (x, y) = (in_pixels(part.left + part.right) / 2.0, in_pixels(part.top + part.bottom) / 2.0)

  <g class="page-number" transform="translate({x} {y})">
    <circle r="34"/>
    <text y="13">"{page}"</text>
  </g>
}

view Papers() {
  <div class="segmented" role="group" aria-label="Size of paper">
    <PaperButton paper={none}/>
    for paper in Paper.all { <PaperButton paper={paper}/> }
  </div>
}

view PaperButton(paper: Paper?) {
  live is_chosen = paper_choice.choice.paper == paper

  <button
    aria-pressed={@is_chosen}
    autofocus={@is_chosen}
    on.click={paper_choice.choose_paper(paper)}
  >
    {paper?.label else "Picture only"}
  </button>
}

view Across() {
  <div class="across">
    <span id="across-label">"Pages across"</span>
    <div class="segmented" role="group" aria-labelledby="across-label">
      for across in 1..=most_across {
        <button
          aria-label="{across} across"
          aria-pressed={paper_choice.layout?.grid.across == across}
          disabled={paper_choice.layout is none}
          on.click={paper_choice.choose_across(PagesAcross(across))}
        >
          "{across}"
        </button>
      }
    </div>
  </div>
}

fn finished_mm(pixels: F64, places: Int) -> Text {
  paper_choice.choice.finished_length(pixels).to_fixed(places)
}

view Sizes() {
  live pages = paper_choice.layout?.grid.page_count() else 1
  live inside = studio.current.doodle.thickness.tube_width * colorist_inside

  <div class="sizes" role="status">
    <p>
      <strong>
        "{@pages.with_noun("page")}, {finished_mm(F64(sheet.width), 0)} by {finished_mm(F64(sheet.height), 0)} mm"
      </strong>
    </p>
    <p class="muted">
      "The colorist’s inside is {finished_mm(@inside, 1)} mm wide, and the plotter’s pen is {finished_mm(pen_width, 1)} mm."
    </p>
  </div>
}

table kind_label(kind: Kind) -> Str {
  :plotter  => "Plotter"
  :colorist => "Colorist"
  :poster   => "Poster"
}

view Kinds() {
  <div class="segmented" role="group" aria-label="Kind">
    for kind in Kind.all {
      <button
        aria-pressed={save_and_print.kind == kind}
        on.click={save_and_print.choose_kind(kind)}
      >
        {kind_label(kind)}
      </button>
    }
  </div>
}

view PrintButton() {
  <button class="primary" on.click={save_and_print.print_all()}>
    <Icon name={icons.printer}/>
    "Print"
  </button>
  <small class="muted">"This sends every page. Keep the scale at 100%."</small>
}

view PageButtons(count: Int) {
  <p>"Save a page as an SVG file:"</p>
  <div class="page-buttons">
    for page in 1..=count {
      <button aria-label="Save page {page}" on.click={save_and_print.save_page(page)}>
        <Icon name={icons.download}/>
        "{page}"
      </button>
    }
  </div>
}
