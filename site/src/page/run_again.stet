// "Run again", which asks first if the city's layout would be lost.
import widgets/dialog
import ../run { Setup }
import ./kept_runs
import ./orders

pub action request(setup: Setup) {
  restart if running

  // An order that's waiting for the next frame may yet change the layout, or the kept runs.
  await until orders.waiting.is_empty()
  may_go_on = kept_runs.is_layout_safe(setup.painting)
    or await dialog.confirm(
      "Replace your paint?",
      detail: "No kept run will have the city's present layout, so this paint will be lost.",
      accept: "Run again anyway",
      is_destructive: true,
    )
  if may_go_on { orders.send(:run_again(setup)) }
}
