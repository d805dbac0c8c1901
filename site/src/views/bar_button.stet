import ./format { percent }

// A row to press, with a name, a figure and a bar that's `amount` out of `most` long. A
// `remark` goes under the bar, where it has room to wrap.
pub view BarButton(
  title: Str,
  figure: Str,
  amount: Int,
  most: Int,
  is_pressed: Bool,
  detail: Str = "",
  remark: Str = "",
  children: view(),
  ...button,
) {
  <button type="button" class="plain bar-button" aria-pressed={is_pressed} ...>
    <span class="symbol" aria-hidden="true">children()</span>
    <span class="words"><span class="title">{title}</span>" "<small>{detail}</small></span>
    <span class="amount">{figure}</span>
    <span class="bar"><span style.width="{percent(amount, most)}%"></span></span>
    if not remark.is_empty() { <span class="remark">{remark}</span> }
  </button>
}
