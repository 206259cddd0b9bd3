// The whole of an interview in the width of the screen, above a chart that's too long for it.
import browser
import ../../share/findings { Measure }
import ../../share/stories { Judgment }
import ./chart_scale { percent }
import ./kind_views { color_class }
import ./story_views { EndingMark }

pub view ChartOverview(measures: [Measure], judgments: [Judgment], chosen: Int, on.choose: Int) {
  live count = measures.size
  live top = measures.map(it => it.words).max() else 0

  // The part of the chart that's in view, as percentages of its width.
  var view_left = 0.0
  var view_width = 100.0

  fn note_view(plot: Element) {
    @view_left = percent(plot.scroll_left.to_int_clamped(0, plot.scroll_width), plot.scroll_width)
    @view_width = percent(plot.client_width, plot.scroll_width)
  }

  task follow_chosen_bar {
    restart on chosen, @count

    await next_draw()
    plot = document.get_element_by_id("plot-window") else return
    plot.on_scroll(_ => note_view(plot))

    // An observer is also called at once.
    ResizeObserver(_ => {
      reveal_bar(plot, chosen, @count)
      note_view(plot)
    }).observe(plot)
  }

  <div class="overview" hidden={@view_width >= 100.0}>
    <div class="whole">
      <div class="in-view" style.left="{@view_left}%" style.width="{@view_width}%"></div>
      <div class="bars">
        for index, measure in measures key index {
          <span
            class="bar {color_class(measure.kind)}"
            style.left="{percent(index, @count)}%"
            style.width="{0.8 * percent(1, @count)}%"
            style.height="{percent(measure.words, @top)}%"
          ></span>
        }
      </div>
      for index, judged in judgments key index {
        if judged.is_ending() {
          <EndingMark style.left="{percent(2 * index + 1, 2 * @count)}%"/>
        }
      }
      <input
        type="range"
        aria-label="Chosen question"
        min="1"
        max={@count}
        value={chosen + 1}
        on.input={on.choose(value - 1)}
      />
    </div>
    <p>"All {@count} answers. Choose a place here to see its bars below."</p>
  </div>
}

// Centers a bar, unless it's already in view with the one before it. This only scrolls sideways, so
// a chart that's far down the page doesn't make the page jump to it.
fn reveal_bar(plot: Element, index: Int, count: Int) {
  (bar_width, room) = (F64(plot.scroll_width) / F64(count), F64(plot.client_width))
  left = F64(index) * bar_width
  if left - bar_width < plot.scroll_left or left + bar_width > plot.scroll_left + room {
    plot.scroll_left = left + (bar_width - room) / 2.0
  }
}
