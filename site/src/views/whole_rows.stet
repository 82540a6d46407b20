// A list of passages that wraps, and scrolls a whole row at a time. It says so if there are more
// rows than show. The caller's styles set --rows, --row-height and --row-gap.
import icons { Icon }
import page

pub view WholeRows(count: Int, children: view()) {
  var id: HtmlName = "rows-{page.uuid()}"
  var has_more = false

  // Only the browser knows how many passages fit on a row.
  task measure {
    await page.watch_rect("#{@id} > *", all => {
      @has_more = all is some(list)
        and page.rect("#{@id}") is some(shown)
        and list.height > shown.height + 1.0
    })
  }

  <div class="whole-rows">
    <div id={@id} class="shown-rows"><div class="all-rows">children()</div></div>
    if @has_more {
      <small class="more-rows">
        <Icon name={icons.arrow_down_up}/>"{count} in all. Scroll for more."
      </small>
    }
  </div>
}
