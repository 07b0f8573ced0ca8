// Which floor is on show: one of the collection's, or one that the collector has named.
import ./grid { Area }
import ./scenes { Scene }

pub type Exhibit = built_in(Scene) | mine(name: Text, opening_area: Area)

pub fn Exhibit.title(self) -> Text {
  match self {
    :built_in(scene) => scene.title
    :mine(name, _) => name
  }
}

pub fn Exhibit.caption(self) -> Str {
  match self {
    :built_in(scene) => scenes.caption(scene)
    :mine(_, _) => "A floor of your own. What you do to it now isn't kept until you keep it again."
  }
}

pub fn Exhibit.opening_area(self) -> Area {
  match self {
    :built_in(scene) => scene.opening_area()
    :mine(_, area) => area
  }
}

pub fn Exhibit.next_on_tour(self) -> Scene {
  claim result == if self is :built_in(scene) { scene.next_on_tour() } else { :four_springs }

  match self {
    :built_in(scene) => scene.next_on_tour()
    :mine(_, _) => :four_springs
  }
}

pub fn Exhibit.named(self, name: Str) -> Exhibit { :mine(name, @opening_area()) }
