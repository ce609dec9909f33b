# For the scripts that run README.md's example. Source it from the package's folder.
readme=$PWD/README.md

# Prints the README's block of code in this language.
block() { sed -n "/^\`\`\`$1\$/,/^\`\`\`\$/p" "$readme" | sed '1d;$d'; }
