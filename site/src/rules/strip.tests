expect Strip.from_code("1-401237bfedc89a65")?.ending == :stardom
expect Strip.from_code("1-401237bfedc89a6") is none
expect Strip.from_code("1-0123456789abcdef") is none
