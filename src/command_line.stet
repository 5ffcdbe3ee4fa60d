// The commands and their options. The comments on them are what `--help` prints.
import cli
import ./camera
import ./notation { Triple, WholeNumber }
import ./ray
import ./store { Id }

// Keeps a map's scenery in a loose octree on disk. Lengths are in metres, and Y is up. An object is
// a line with its id and the low and high corners of its box, as in: 7 0,0,0 1.5,3,0.2
pub type Command =
  | init(map: cli.File)  // make an empty store in the folder MAP
  | add(map: cli.File)  // add the objects on standard input
  | move(map: cli.File, ids: List<Id>, Shift)  // move a group by one offset
  | place(map: cli.File)  // give objects the boxes on standard input
  | remove(map: cli.File, ids: List<Id>, Selection)  // remove a group
  | undo(map: cli.File, Extent)  // reverse the latest step that's done
  | redo(map: cli.File, Extent)  // repeat the earliest step that's undone
  | forget(map: cli.File, Cutoff)  // drop the history or its old steps, and leave the objects alone
  | show(map: cli.File, id: Id)  // print an object, and where it's filed
  | list(map: cli.File)  // print every object
  | view(map: cli.File, View)  // print the objects in a camera's view
  | ray(map: cli.File, Aim)  // print the objects along a ray, nearest first, with their distances
  | history(map: cli.File)  // print the steps that can be undone or redone, oldest first
  | check(map: cli.File)  // verify the whole store, and its history

pub spec fn Command.changes_objects(self) -> Bool {
  self is :add(..) | :move(..) | :place(..) | :remove(..)
}

pub spec fn Command.changes_store(self) -> Bool {
  @changes_objects() or self is :undo(..) | :redo(..) | :forget(..)
}

pub data Shift {
  by: Triple,   // the offset
  stdin: Bool,  // also select the ids, or a query's objects, on standard input
}

pub data Selection {
  stdin: Bool,  // also select the ids, or a query's objects, on standard input
}

pub data Extent {
  through: WholeNumber?,  // go as far as step N, and include it
}

pub data Cutoff {
  through: WholeNumber?,  // drop only the steps up to and including N, which is done or the newest
}

pub data Aim {
  from: Triple,    // where to start
  toward: Triple,  // any other point in the direction to look
} where from != toward, "--from and --toward are the same point"

pub data View {
  from: Triple,                    // where the camera is
  toward: Triple,                  // a point in the middle of its picture
  fov: camera.FieldOfView = 60.0,  // the vertical field of view
  aspect: camera.Aspect = 1.778,   // the picture's width over its height
  near: Depth = 0.1,               // where the view begins
  far: Depth = 1000,               // where it ends
}
  where from != toward, "--from and --toward are the same point",
    near < far, "--near has to be less than --far"

pub type Depth = notation.Metres
  where 0 <= it.units <= camera.farthest, "has to be from 0 to 100,000 km"

pub Command is cli.Cli

pub View is cli.Cli {
  from as "--from X,Y,Z"
  toward as "--toward X,Y,Z"
  fov as "--fov DEGREES"
  aspect as "--aspect RATIO"
  near as "--near METRES"
  far as "--far METRES"
}

pub Aim is cli.Cli { from as "--from X,Y,Z", toward as "--toward X,Y,Z" }
pub Shift is cli.Cli { by as "--by X,Y,Z" }
pub Extent is cli.Cli { through as "--through N" }
pub Cutoff is cli.Cli { through as "--through N" }

fn gaze(from: Triple, toward: Triple) -> ray.Ray {
  ray.through(from.point, toward.point) else panic("the options' rules keep these points apart")
}

pub fn Aim.ray(self) -> ray.Ray { gaze(@from, @toward) }

pub fn View.camera(self) -> camera.Camera {
  camera.Camera {
    gaze: gaze(@from, @toward),
    field_of_view: @fov,
    aspect: @aspect,
    near: @near.units,
    far: @far.units,
  }
}
