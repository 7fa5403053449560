// Short ways to write a single run in the search's tests.
import ./course { Task }
import ./truck { Driver, Truck }
import ../samples { show_on, tour_of, truck_stop }
import ../tour { Leg, Show }

// The run from the loading after a show on day 0 to the unloading for one on `day`.
pub fn run_along(route: List<Leg>, day: Int = 1, from: Size = truck_stop) -> List<Task> {
  course.runs_of(tour_of([Show { ..show_on(0), hall: from }, show_on(day, route)]))[1]
}

// A truck with one or two drivers, who haven't started work.
pub fn fresh_crew(drivers: Int) -> Truck {
  second = if drivers == 2 { some(Driver { id: 1 }) } else { none }
  Truck { free_at: 0, ready_at: 0, lead: Driver { id: 0 }, second }
}
