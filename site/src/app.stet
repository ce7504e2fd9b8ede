// A shop's returns guide. The rules are in rules/, the shopper's actions in desk.stet, what's kept
// in the browser in saving/, the sentences in words/ and the parts of the page in views/.
import icons { Icon }
import widgets/dialog
import widgets/tabs
import widgets/toasts
import ./desk
import ./rules/purchase { Purchase }
import ./saving/saved_orders
import ./saving/saved_policy
import ./views/history { History }
import ./views/items { Items }
import ./views/next_return { NextReturn, RunningTotal }
import ./views/orders { OrderButtons, Orders }
import ./views/policy_editor { PolicyEditor }
import ./views/policy_numbers { RefusalsAtFoot }
import ./views/repricing { Repricing }
import ./views/unsaved { Unsaved }

// Undoing a return, discarding an order or restoring the policy always takes a yes.
claim before Purchase.cancel_last(_) { dialog.confirm returned true }
claim before desk.discard_order(_) { dialog.confirm returned true }
claim before desk.restore_policy() { dialog.confirm returned true }

table Screen | label: Str {
  guide      | "Return something"
  policy     | "Shop policy"
}

view Page() {
  var screen = Screen.guide

  <div class="page">
    <header class="masthead">
      <span class="logo"><Icon name={icons.package_open}/></span>
      <hgroup>
        <h1>"Can I return this?"</h1>
        <p>"Your options, your deadlines, and your refund to the cent."</p>
      </hgroup>
      <tabs.Tabs
        id="screens"
        aria-label="Screens"
        items={Screen.all}
        selected={@screen}
        on.select={@screen = value}
      >
        view label(each) { {each.label} }
      </tabs.Tabs>
    </header>
    <Unsaved/>
    <main>
      <Damage/>
      <tabs.Panel id="screens">
        match @screen {
          :guide => <Guide/>
          :policy => <PolicyEditor/>
        }
      </tabs.Panel>
    </main>
    <footer>
      "This is a guide. All that you enter stays in this browser, and nothing is sent to a shop."
    </footer>
    <RefusalsAtFoot are_fields_shown={@screen == :policy}/>
    <dialog.ConfirmDialog/>
    <toasts.ToastList/>
  </div>
}

view Damage() {
  if saved_orders.rescued is some(rescued) {
    <p class="alert warning" role="alert">
      if rescued.damaged > 0 {
        {rescued.damaged.with_noun("order", "orders")}
      } else {
        "Some of what was saved here"
      }
      " couldn’t be read"
      if rescued.purchases.is_empty() { ", so the samples are shown." } else { "." }
    </p>
  }
  if saved_policy.is_unreadable {
    <p class="alert warning" role="alert">
      "The saved policy couldn’t be read, so the sample policy is used."
    </p>
  }
}

view Guide() {
  <div class="guide">
    <section class="step whole-width">
      <h2>"Pick an order"</h2>
      <Orders/>
    </section>
    <section class="step" key={desk.on_screen.id}>
      <h2>"Tick what’s going back"</h2>
      <Items/>
      <OrderButtons/>
      <RunningTotal/>
    </section>
    <section class="step" id="refund" tabindex="-1">
      <h2>"See what you get"</h2>
      <NextReturn/>
    </section>
    <div class="accounts">
      <Repricing/>
      <History key={desk.on_screen.id}/>
    </div>
  </div>
}
