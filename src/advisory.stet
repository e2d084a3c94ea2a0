import ./machine { LibraryCopy }
import ./version { Version }

pub data Advisory { name: Text, published: Moment, library: Text, fixed_in: Version }

pub fn Advisory.is_old(self, library_copy: LibraryCopy) -> Bool {
  // A copy is only trusted if its version is known, and is the fix or a later one.
  claim if not result {
    library_copy is :absent
      or (library_copy is :known(version) and not version.is_before(@fixed_in))
  }

  // Nobody is blamed for holding the fix itself, or for a library that they don't hold.
  claim if library_copy is :known(version) and version.value == @fixed_in { not result }
  claim if library_copy is :absent { not result }

  match library_copy {
    :absent => false
    :unknown => true
    :known(version) => version.is_before(@fixed_in)
  }
}
