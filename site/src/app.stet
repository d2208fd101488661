// The page. Each screen is a view with an address. To add one, write it in a file of its own and
// import that file here.
import calls { CallError }
import site
import ./layout { Brand, Layout }
import ./account_screen
import ./assemblies_screen
import ./assembly_screen
import ./letter_screen
import ./letters_screen
import ./owed_screen
import ./people_screen
import ./regions_screen
import ./register_screen
import ./reset_screens
import ./sign_in { Welcome }
import ./teams_screen

// The page's settings, which an ordinary app leaves as they are.
const config = site.Config {}

// This takes a screen's place if there's no such address, or if a query that the screen awaits is
// refused.
view ErrorPage(error: CallError) at else in Layout {
  // If a session has just ended, the layout is already offering a sign-in.
  if error.kind is :signed_out and not Server.session_ended {
    <Welcome/>
  } else {
    <main class="flow narrow">
      <Brand/>
      <h1>{error.message}</h1>
      <a href="/">"Go to your assemblies"</a>
    </main>
  }
}
