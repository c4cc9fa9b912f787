// The frames that go around the screens.
import avatar { Avatar }
import icons { Icon }
import router
import widgets/dialog
import widgets/toasts
import ../../src/account
import ../../src/worksheet
import ./sign_in { SignInAgain }

// Goes around every screen.
pub view Layout(children: view()) {
  <title>"If We Drop This Jacket"</title>
  if Server.session_ended { <SignInAgain/> }

  // An invisible screen keeps its typing and its scroll position.
  <div class.signed-out={Server.session_ended}>children()</div>

  // The last title wins, and the screen's may be private.
  if Server.session_ended { <title>"Sign in again"</title> }
}

// Goes around the screens that a visitor may see.
pub view Lobby(children: view()) in Layout { <main class="flow narrow">children()</main> }

// Goes around the screens that need an account.
pub view Shell(children: view()) in Layout {
  live name = await Server.account.my_name()
  live is_director = await Server.account.is_director()
  live my_category = await Server.worksheet.mine()

  // Everyone works on the same plan, so each screen follows the others' changes.
  task live { await Server.follow_changes() }

  <div class="shell">
    <header>
      <a class="brand" href="/">"If We Drop This Jacket"</a>
      <Navigation is_director={@is_director} my_category={@my_category}/>
      <div class="row">
        <a class="account" href="/account" aria-label="Your account">
          <Avatar name={@name}/>
          <span class="wide-only">{@name}</span>
        </a>
        <button class="ghost small" on.click={Server.sign_out("/")}>"Sign out"</button>
      </div>
    </header>
    <main class="flow">children()</main>
  </div>
  <dialog.ConfirmDialog/>
  <toasts.ToastList/>
}

view Navigation(is_director: Bool, my_category: Text?) {
  live section = router.segments().first() else ""

  <nav>
    <NavLink href="/" icon={icons.layout_grid} is_current={@section is "" | "what-if"}>
      "Collection"
    </NavLink>
    if my_category is some(id) {
      <NavLink
        href="/categories/{id}"
        icon={icons.shirt}
        is_current={router.segments().last() == id}
      >
        "My styles"
      </NavLink>
    }
    <NavLink href="/fabrics" icon={icons.layers} is_current={@section == "fabrics"}>
      "Fabrics"
    </NavLink>
    <NavLink href="/orders" icon={icons.package} is_current={@section == "orders"}>
      "Orders"
    </NavLink>
    <NavLink href="/decisions" icon={icons.scissors} is_current={@section == "decisions"}>
      "Decisions"
    </NavLink>
    if is_director {
      <NavLink href="/team" icon={icons.users} is_current={@section == "team"}>"Team"</NavLink>
    }
  </nav>
}

view NavLink(href: Href, icon: icons.Drawing, is_current: Bool, children: view()) {
  <a href={href} aria-current={if is_current { "page" }}>
    <Icon name={icon}/> children()
  </a>
}
