// The first screen, which lists the assemblies that the person may see.
import ./layout { Shell }

view AssembliesScreen() at "/" in Shell {
  <title>"Assemblies"</title>
  <h1>"Assemblies"</h1>
}
