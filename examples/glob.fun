# Does a path match a pattern? Both are lists of names. In a pattern, "*" stands for any one name,
# and "**" for any number of them.
def matches(pattern, path) =
  if is_empty(pattern) then is_empty(path)
  else if head(pattern) == "**" then
    matches(tail(pattern), path) or not(is_empty(path)) and matches(pattern, tail(path))
  else if is_empty(path) then false
  else if head(pattern) == "*" then matches(tail(pattern), tail(path))
  else head(path) == head(pattern) and matches(tail(pattern), tail(path))
