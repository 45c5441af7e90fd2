outside river town
junction a b
pipe in river -> a meter 1%
pipe mid a -> b meter 1%
pipe out b -> town meter 1%
