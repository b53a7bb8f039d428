// The first screen, which is about the week that's open.
import ./layout { Shell }

view HomeScreen() at "/" in Shell { <h1>"This week"</h1> }
