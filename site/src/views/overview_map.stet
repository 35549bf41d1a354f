// The picture of the whole conversion, which follows the list as it's typed.
import ../core/conversion { Conversion }
import ../core/edition { Concept }
import ../core/links { Link }
import ../core/overview { Overview, Strip }
import ../core/tones { Tone }
import ../workspace
import ./crossing { Legend }

const height = 320.0
const old_row = 74.0
const new_row = 246.0
const block_height = 14.0
const widest_block = 34.0

// A code that's longer than this is squeezed into the room for its name.
const longest_name = 8
const name_room = 60

type Side = old_side | new_side

// The code under the pointer.
data Spot { side: Side, at: Int }

pub view OverviewMap() {
  <section class="panel overview">
    <header><h3>"Old edition to new"</h3><div class="end"><Legend/></div></header>
    if workspace.sketch is some(sketch) {
      <Picture outcome={sketch} is_partial={workspace.outcome is none}/>
    } else {
      <p class="placeholder">
        "The picture appears once both editions and the links have been read."
      </p>
    }
  </section>
}

view Picture(outcome: Conversion, is_partial: Bool) {
  var pointed: Spot? = none
  live layout = overview.lay_out(workspace.crosswalk, outcome)

  if @layout is some(drawn) {
    <div class="scroller" class.partial={is_partial}>
      <svg
        viewBox="0 0 {overview.width} {height}"
        role="img"
        aria-label="How the list’s codes cross to the new edition"
      >
        for index, link in drawn.links key index {
          <path
            class="ribbon tone-{tones.of_link(outcome, link).name}"
            class.faded={@pointed is some(spot) and not touches(link, spot)}
            class.from-excluded={not outcome.is_listed[link.from]}
            stroke-width={block_width(drawn) * 0.35}
            d={ribbon(drawn, link)}
          />
        }
        <Row side={:old_side} drawn={drawn} outcome={outcome} pointed={edit @pointed}/>
        <Row side={:new_side} drawn={drawn} outcome={outcome} pointed={edit @pointed}/>
      </svg>
    </div>
  } else {
    <p class="placeholder">
      "This list is too long for one picture. Translate draws each part of it."
    </p>
  }
  <p class="caption">
    if @pointed is some(spot) and concept_at(spot) is some(concept) {
      <b class="code">{concept.code}</b>" {concept.label}"
    } else if is_partial {
      "This is only as much of the list as can be read so far."
    } else {
      {summary(outcome)}
    }
  </p>
}

fn touches(link: Link, spot: Spot) -> Bool {
  spot.at == if spot.side == :old_side { link.from } else { link.to }
}

// An edition can be edited while the pointer rests on a code, so the code may have gone.
fn concept_at(spot: Spot) -> Concept? {
  edition = if spot.side == :old_side { workspace.old_edition } else { workspace.new_edition }
  if spot.at < edition.size() { edition.concept(spot.at) } else { none }
}

fn summary(outcome: Conversion) -> Text {
  waiting = outcome.count(:waiting).with_noun("blend needs", "blends need")
  orphans =
    outcome.old_codes_with(:no_successor).size.with_noun("listed code has", "listed codes have")
  "{waiting} a decision, and {orphans} no successor."
}

fn block_width(drawn: Overview) -> F64 {
  min(min(drawn.old_strip.step, drawn.new_strip.step) * 0.8, widest_block)
}

fn ribbon(drawn: Overview, link: Link) -> Text {
  (start, end) =
    (drawn.old_strip.places[link.from].round(), drawn.new_strip.places[link.to].round())
  middle = height / 2.0
  "M{start} {old_row}C{start} {middle} {end} {middle} {end} {new_row}"
}

view Row(side: Side, drawn: Overview, outcome: Conversion, edit pointed: Spot?) {
  live is_old = side == :old_side
  live places = if @is_old { drawn.old_strip.places } else { drawn.new_strip.places }
  live width = block_width(drawn)

  <g class="strip {side.name}" transform="translate(0 {if @is_old { old_row } else { new_row }})">
    for at, x in @places key at {
      tone = if @is_old { tones.of_old_code(outcome, at) } else { tones.of_new_code(outcome, at) }
      <g
        class="block tone-{tone.name}"
        transform="translate({x.round()})"
        on.pointerenter={@pointed = Spot { side, at }}
        on.pointerleave={@pointed = none}
      >
        <rect
          x={-@width / 2.0}
          y={-block_height / 2.0}
          width={@width}
          height={block_height}
          rx="3"
        />
        if @places.size <= overview.most_named {
          code = concept_at(Spot { side, at })?.code else ""
          <text
            transform="rotate(-90)"
            x={if @is_old { 12 } else { -12 }}
            textLength={if code.size > longest_name { name_room } else { none }}
            lengthAdjust="spacingAndGlyphs"
          >
            {code}
          </text>
        }
      </g>
    }
  </g>
}
