test "the folders of each pattern that matches are tried, and then the general ones" {
  paths = SearchPaths(
    """
      vpath %.h inc:../inc
      vpath a%a both
      vpath a.h exact

      # 3 'vpath' search paths.

      # General ('VPATH' variable) search path:
      # src:/lib
      """.lines()
  )
  expect paths.places("a.h") == ["inc/a.h", "../inc/a.h", "exact/a.h", "src/a.h", "/lib/a.h"]
  expect paths.places("a") == ["src/a", "/lib/a"]
  expect paths.places("/a.h") == []
}
