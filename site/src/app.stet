import widgets/toasts
import ./screens/designing { Designing }
import ./screens/tracing { Tracing }
import ./screens/welcome { Welcome }
import ./studio

view Page() {
  <main class="screen light on-{studio.screen.name}" tabindex="-1">
    match (studio.screen, studio.current) {
      (:tracing, some(design)) => <Tracing key={design.name} design={design}/>
      (:designing, some(design)) => <Designing design={design}/>
      else => <Welcome/>
    }
    <toasts.ToastList/>
  </main>
}
